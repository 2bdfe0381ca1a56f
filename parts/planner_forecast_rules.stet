// Says what the planner's forecast is the sum of. None of this is compiled.
part of planner

// What a node adds to the forecast, going by its status when the horizon passed it.
spec type Share<K: Key + Copy + Owned> =
  | listed(K)   // All the children that this key's pages have given.
  | fixed(Int)  // It had stopped, with this many children.

spec fn share_of<K: Key + Copy + Owned, V: Copy + Owned>(node: Node<K, V>) -> Share<K> {
  if node.status is :loading { :listed(node.key) } else { :fixed(node.child_count) }
}

// The forecast and the counts of places are those of the nodes before the horizon.
pub spec fn Planner.is_counted(self) -> Bool {
  @horizon <= @shares.size
    and @has_retreated == (@horizon < @shares.size)
    and @forecast == @forecast_for(@horizon)
    and (every key: K { @place_count(key) == places_before(@shares, @horizon, key) })
    and every at, share in @shares {
      if share is :listed(key) { @keys.get(key) is some(entry) and entry.first_place <= at }
    }
}

// The forecast that there would be with this horizon.
spec fn Planner.forecast_for(self, horizon: Int) -> Int {
  @root_count + @shares[..max(0, min(horizon, @shares.size))].sum(share => worth(share, @keys))
}

spec fn worth<K: Key + Copy + Owned, V: Copy + Owned>(
  share: Share<K>,
  keys: Map<K, PlannedKey<K, V>>,
) -> Int {
  match share {
    :listed(key) => keys.get(key)?.pager.child_count else 0
    :fixed(count) => count
  }
}

spec fn Planner.place_count(self, key: K) -> Int { @keys.get(key)?.place_count else 0 }

spec fn places_before<K: Key + Copy + Owned>(shares: [Share<K>], end: Int, key: K) -> Int {
  shares[..max(0, min(end, shares.size))].count(share => share == :listed(key))
}

// How many more children this key is known to have.
spec fn Planner.gain(self, before: Planner<K, V>, key: K) -> Int {
  worth(:listed(key), @keys) - worth(:listed(key), before.keys)
}

// Only this key has gained children, and the forecast has gained them once for each of its places.
pub spec fn Planner.has_followed(self, before: Planner<K, V>, key: K) -> Bool {
  @horizon == before.horizon
    and @has_retreated == before.has_retreated
    and @root_count == before.root_count
    and @shares == before.shares
    and @gain(before, key) >= 0
    and @forecast == before.forecast + @gain(before, key) * before.place_count(key)
    and every other: K {
      (other == key or @gain(before, other) == 0)
        and @place_count(other) == before.place_count(other)
        and if before.keys.get(other) is some(was) {
          @keys.get(other)?.first_place == was.first_place
        }
    }
}

proof fn stays_counted<K: Key + Copy + Owned, V: Copy + Owned>(
  before: Planner<K, V>,
  after: Planner<K, V>,
  key: K,
) {
  require before.is_counted() and after.has_followed(before, key)

  claim after.is_counted()

  gain_counts_for_each_place(before, after, key, before.horizon)
}

proof fn gain_counts_for_each_place<K: Key + Copy + Owned, V: Copy + Owned>(
  before: Planner<K, V>,
  after: Planner<K, V>,
  key: K,
  end: Int,
) {
  require after.has_followed(before, key) and 0 <= end <= before.shares.size

  claim after.forecast_for(end)
    == before.forecast_for(end) + after.gain(before, key) * places_before(before.shares, end, key)
  claim after.forecast_for(end) >= before.forecast_for(end)

  if end > 0 { gain_counts_for_each_place(before, after, key, end - 1) }
}
