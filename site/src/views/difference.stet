// A gain or a loss, in brackets after the figure that it's about.
pub view Difference(by: Int) {
  if by > 0 { <span class="success">" (+{by.with_commas()})"</span> }
  if by < 0 { <span class="danger">" (−{by.abs().with_commas()})"</span> }
}
