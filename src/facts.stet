// Claims that something is true partway through a function. It's proved there, and never runs.
pub inline fn holds(fact: ProofOnly<Bool>) {
  proved require fact
}
