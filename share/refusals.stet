// The server's refusals that the page also shows beforehand, in place of a button.
pub const cannot_undo =
  "This can only be undone while you're partners and both children are listed."
