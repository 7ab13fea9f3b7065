// A round button with an icon. Its tip gives its name and its key.
pub view SmallButton(label: Str, keys: Str, children: view(), ...button) {
  <button class="pale" aria-label={label} data-tip={label} data-tip-keys={keys} ...>
    children()
  </button>
}
