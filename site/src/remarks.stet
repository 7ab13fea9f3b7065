// What the guests write in the book.
import ./guests { Guest }
import ./opinion { Opinion, Verdict }

// Each guest has two ways to say everything, and uses them on alternate sheets.
pub type Wording = first | second

pub fn wording_on(sheet_number: Int) -> Wording {
  if sheet_number % 2 == 1 { :first } else { :second }
}

pub fn remark(opinion: Opinion, wording: Wording) -> Text {
  match wording {
    :first => first(opinion.guest, opinion.verdict())
    :second => second(opinion.guest, opinion.verdict())
  }
}

table first(guest: Guest, verdict: Verdict) -> Str {
  :capybara | :delighted => "I had no thoughts at all. Thank you."
  :capybara | :content   => "Nearly fell asleep. Nearly."
  :capybara | :chilled   => "If I wanted a river, I have one at home."
  :capybara | :cooked    => "I arrived with a citrus and left with marmalade."
  :capybara | :seesawed  => "Hot, cold, hot. I was forced to open both eyes."
  :penguin  | :delighted => "Bracing! Not a degree out of line. Carry on."
  :penguin  | :content   => "A few choppy spells, but a seaworthy tub."
  :penguin  | :chilled   => "Too cold. Do you know what it takes for me to write that?"
  :penguin  | :cooked    => "I did not cross the Southern Ocean to be poached."
  :penguin  | :seesawed  => "From the pole to the tropics, with no orders given."
  :frog     | :delighted => "Couldn't tell where I ended and the bath began!"
  :frog     | :content   => "Quite like a pond. That's a compliment."
  :frog     | :chilled   => "Sorry, I think I hibernated for a bit."
  :frog     | :cooked    => "They say a frog doesn't notice. I noticed."
  :frog     | :seesawed  => "Lukewarm on average is not the same as lukewarm."
  :monkey   | :delighted => "At last, someone who knows what hot means."
  :monkey   | :content   => "Not bad, dear. Your grandmother would be almost proud."
  :monkey   | :chilled   => "I have sat in warmer snow."
  :monkey   | :cooked    => "Well! Ninety years, and my first bath that was too hot."
  :monkey   | :seesawed  => "Make up your mind, dear. I haven't got long."
  :walrus   | :delighted => "Capital. I shall have the plumber knighted."
  :walrus   | :content   => "Perfectly adequate, as one says at the club."
  :walrus   | :chilled   => "My monocle has frozen to my face."
  :walrus   | :cooked    => "My moustache has gone entirely limp."
  :walrus   | :seesawed  => "I have known steadier weather in a gale."
  :cat      | :delighted => "I detest water. I shall return tomorrow."
  :cat      | :content   => "Tolerable. Do not let it go to your head."
  :cat      | :chilled   => "Cold AND wet. You will be hearing from my claws."
  :cat      | :cooked    => "I asked for a sunbeam, not the sun."
  :cat      | :seesawed  => "Only I am permitted to change my mind that often."
}

table second(guest: Guest, verdict: Verdict) -> Str {
  :capybara | :delighted => "Please have my post sent on to this tub."
  :capybara | :content   => "Good. The fruit wobbled only a little."
  :capybara | :chilled   => "I am not angry. I am never angry. But I am cold."
  :capybara | :cooked    => "Someone came by and asked if I needed salt."
  :capybara | :seesawed  => "A lot happened. I prefer it when nothing does."
  :penguin  | :delighted => "Just like home, with fewer seals. Mentioned in dispatches."
  :penguin  | :content   => "Passed inspection, with remarks."
  :penguin  | :chilled   => "Icebound in port. Send a tug."
  :penguin  | :cooked    => "All ice lost. I went down with the tub."
  :penguin  | :seesawed  => "Is there anybody at the helm?"
  :frog     | :delighted => "Neither one thing nor the other. Perfect!"
  :frog     | :content   => "Mostly lovely! Don't worry about the other bits."
  :frog     | :chilled   => "I don't make my own heat, you know. I was counting on you."
  :frog     | :cooked    => "I don't like to fuss, but is this a kitchen?"
  :frog     | :seesawed  => "Had four seasons in a minute. May have spawned."
  :monkey   | :delighted => "My knees feel sixty again. Have a sweet."
  :monkey   | :content   => "You're getting there. Stand up straight."
  :monkey   | :chilled   => "Are you saving the hot water for someone special?"
  :monkey   | :cooked    => "I am told that my face was this red already. It was not."
  :monkey   | :seesawed  => "In my day we had one temperature, and we were grateful."
  :walrus   | :delighted => "Cool as a cellar. My compliments to the pipe."
  :walrus   | :content   => "Jolly decent, give or take a harrumph."
  :walrus   | :chilled   => "Four inches of blubber, sir, and I felt that."
  :walrus   | :cooked    => "I appear to be rendering."
  :walrus   | :seesawed  => "I shall be writing to the newspapers. Twice."
  :cat      | :delighted => "That noise was the plumbing. I do not purr."
  :cat      | :content   => "I noticed each mistake. There were fewer than I expected."
  :cat      | :chilled   => "I have pushed your soap off the shelf."
  :cat      | :cooked    => "That was one of my nine."
  :cat      | :seesawed  => "No. And then, in the other direction, no."
}
