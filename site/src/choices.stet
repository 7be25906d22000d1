// A row of radio buttons.

pub view Choices(children: view(), ...fieldset) {
  <fieldset class="choices" ...>children()</fieldset>
}

// A radio button that's easy to hit with a thumb.
pub view Choice(label: Str, ...input) {
  <label class="choice"><input type="radio" .../>{label}</label>
}
