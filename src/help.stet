// The rules and the commands, as the player is told them.

pub const rules = """
  Put exact postage on every coconut, from one drawer that has one of each stamp.
  A coconut owes the rate for its weight WITH its stamps on, so mind the glue.
  Each dotted row is a smooth patch, with its size beside it. Stamps can share a
  patch if their sizes fit, but can't lie across two.
  Each deal has just one answer, and it leaves some stamps in the drawer.
  """

pub const commands = """
  A 12 7        stick the 12c and the 7c on coconut A (I'll find the patches)
  peel 12       put a stamp back in the drawer; also peel A, or peel all
  hint          point out a stamp that a coconut needs
  notes         list the ways to pay that you've found, and count the rest
  reveal A      find one more way to pay for A, at the cost of a hint
  look          show the coconuts again, as an empty line does
  new           start another deal; also new easy, or new hard 7 for deal 7
  quit          leave the post office
  peel A; A 7   do several commands in order, or none if one is refused
  """
