// Names can repeat, so wherever an engineer sees a tester's, their address goes with it.

// Draws nothing for a tester, who isn't sent any address.
pub view Email(email: Text?) {
  if email is some(address) { " " <small class="email muted">{address}</small> }
}

// For a button's label.
pub fn spoken(name: Str, email: Text?) -> Text {
  if email is some(address) { "{name} ({address})" } else { name }
}
