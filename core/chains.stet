// Finds the best way to pair up two stretches of rows without changing the order of either.

// How many rows a pair may be from where it would be if both stretches advanced evenly. This keeps
// the time linear. It only has an effect when both stretches are longer than this.
const reach = 24

// A way to pair the rows so far: its total gain, and where its last link is kept.
data Chain { gain: Int = 0, last: Int? = none }

data Link { left: Int, right: Int, previous: Int? }

// Returns pairs of positions, rising on both sides, whose gains have the largest sum.
pub fn best_chain(lefts: Size, rights: Size, gain: fn(Int, Int) -> Int) -> List<(Int, Int)> {
  if lefts == 0 { return [] }

  // `best[n]` is the best chain that uses the left rows so far, and the first n right rows.
  var best = List.filled(1, Chain {}), links = List<Link>()
  width = reach * max(rights.ceil_div(lefts), 1)
  for left in 0..lefts {
    middle = left * rights / lefts
    (start, end) = (max(middle - width, 0), min(middle + width, rights))
    best.grow_to(end + 1, best[best.size - 1])

    var without_both = best[start]
    for right in start..end {
      without_left = best[right + 1]
      if best[right].gain > without_left.gain { best[right + 1] = best[right] }

      total = without_both.gain + gain(left, right)
      if total > best[right + 1].gain {
        best[right + 1] = Chain { gain: total, last: links.size }
        links.push(Link { left, right, previous: without_both.last })
      }

      without_both = without_left
    }
  }

  var chain = List<(Int, Int)>(), next = best[best.size - 1].last
  while next is some(at) {
    chain.push((links[at].left, links[at].right))
    next = links[at].previous
  }

  chain.reverse()
  chain
}
