// Finds an order in which some entries give known results. The order decides which entries count as
// exact, and an exported file doesn't record it.
part of solver

// The most that any of half a million drawn setups needed was 28.
const max_orders = 200

// Returns the entries in an order that gives these results, which is the one they came in if that
// will do. The caller has to check it, since there may be no such order.
pub fn order_giving(results: [Entry], entries: [Entry]) -> List<Entry> {
  claim is_permutation(result, entries)

  var order = copy entries, to_try = copy entries, rng = random.new(0)
  for _ in 0..max_orders {
    invariant is_permutation(order, entries) and is_permutation(to_try, entries)

    if gives(order, results) { break }

    // The entries that are exact in a fit of these results go first.
    :fits(fit) = fit_with_exact_calm(rounded: results, candidates: to_try) else break
    order = to_try.sorted_by(entry => not fit.flight.is_exact(entry.field))

    // That order can still miss, mostly at a tie. One agrees with the value on either side, but
    // which is shown depends on the last bit of the arithmetic, and so on the route taken to it.
    rng.shuffle(edit to_try)
  }

  order
}

// This needs no `verdict`. It only picks an order, and the form then judges the entries in that
// one.
fn gives(entries: [Entry], results: [Entry]) -> Bool {
  :fits(fit) = search(entries) else return false
  results.all(wanted => fit.shown(wanted.field) == wanted.steps)
}
