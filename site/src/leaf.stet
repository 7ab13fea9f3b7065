// The paper that both the guest book and the loose page are written on.
import icons { Icon }
import widgets/dialog
import ./overlays

// The `choices` come last on the leaf, and the `foot` lies below it.
pub view LeafDialog(children: view(), choices: view(), foot: view(), ...dialog.Dialog) {
  <dialog.Dialog class="book" on.close={overlays.close()} ...>
    // No button starts with the focus, since the player may still be tapping Space.
    <div id="leaf" class="leaf" tabindex="-1" autofocus>
      children()
      <footer>choices()</footer>
      <button class="close ghost icon" aria-label="Close" on.click={overlays.close()}>
        <Icon name={icons.x}/>
      </button>
    </div>
    foot()
  </dialog.Dialog>
}

pub fn scroll_to_top() { Window.scroll("leaf", 0, 0) }

pub view Heading(children: view(), eyebrow: Str? = none) {
  if eyebrow is some(words) { <p class="eyebrow">{words}</p> }
  <h2>children()</h2>
}

pub view Advice(children: view()) { <p class="advice">children()</p> }

// A button that does something, and then shuts the dialog.
pub view Choice(children: view(), on.choose, ...button) {
  <button
    on.click={
      on.choose()
      overlays.close()
    }
    ...
  >
    children()
  </button>
}
