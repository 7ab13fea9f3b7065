// What the guests sign after practice. It's worked out from the game, and kept nowhere.
import ./guest_book { Sheet }
import ./leaf { Advice, Choice, Heading, LeafDialog }
import ./opinion { Opinion }
import ./play
import ./replay { Replay }
import ./routine { Beat, clock_time }
import ./signatures { Signatures }
import ./stage

pub view LoosePage(original: Replay, from: Beat) {
  // Practice earns no seal, so it never counts as played by eye.
  live sheet = Sheet.of(stage.game.day, stage.game.shift, is_by_eye: false)
  live originally = original.whole.shift.bathers.map(bather => Opinion.of(bather).comfort())

  <LeafDialog class="is-loose" aria-label="Practice">
    <Heading eyebrow="A loose page">"Practice"</Heading>
    <Advice>
      "All of {@sheet.day.title}, taken over at {clock_time(@sheet.day.seconds_left(from))}. This page isn't kept, and earns no ducks."
    </Advice>
    // It has no number of its own, so it's worded like a book's first sheet.
    <Signatures sheet={@sheet} wording={:first} originally={@originally}/>
    view choices() {
      <div class="row end">
        <Choice on.choose={play.watch(original, beat: from)}>"Back to the replay"</Choice>
        <Choice class="primary" on.choose={play.restart()}>"Try again"</Choice>
      </div>
    }
  </LeafDialog>
}
