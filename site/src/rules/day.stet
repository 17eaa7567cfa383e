// Which day it is, and the traffic that it deals: which carts cross, in what order, and what the
// troll shouts at each. What a player made of that traffic is a PlayedDay.
//
// Every load crosses once in the morning and once in the afternoon.
import json { Json }
import random { Rng }

import ./load { Load, loads_for }
import ./wheel { HighNumber, LowNumber }

pub const pair_count = 6
pub const cart_count = 2 * pair_count
pub const fewest_between = 3

// With a market's loads this far apart, no one figure is close to them all.
const least_spread = 120

// A link names its day as `?day=77` or `?market=77`. If it has both, the earlier row wins.
pub table Kind | label: Str     | link_name: Str {
  ordinary     | "Ordinary day" | "day"
  market       | "Market day"   | "market"
}

pub Kind is Json

// Two days are the same only if both of these are.
pub data DayId { kind: Kind, seed: u32 }
pub DayId is Json

// A cart's place in the day's order, counted from 0.
pub type Turn = Int where 0 <= it < cart_count

pub data Cart { load: Load, number: Int }

pub fn Cart.is_high(self) -> Bool { @number > @load.worth() }

pub fn Cart.is_low(self) -> Bool { @number < @load.worth() }

// Twins as they were dealt, whether or not the player gets to appraise them.
pub type DealtPair { pub readonly first: Cart, pub readonly second: Cart }
  claim @second.load.has_same_goods(@first.load)
  claim @first.load.worth() == @second.load.worth()
  claim @second.load.looks_unlike(@first.load)
  claim wheel.rim.has(@first.number) and wheel.rim.has(@second.number)
  claim (@first.is_high() and @second.is_low()) or (@first.is_low() and @second.is_high())

// `pairs` is in the morning's order, and `returns` says which of them comes back at each turn of
// the afternoon.
pub type Traffic {
  pub readonly kind: Kind,
  pub readonly pairs: List<DealtPair>,
  returns: List<Int>,
}
  claim @pairs.size == pair_count
  claim is_permutation(@returns, range_list(0, pair_count))
  claim every at, pair in @returns { pair_count + at - pair - 1 >= fewest_between }
  claim @pairs.all_distinct(pair => pair.first.load.mix())
  // The high number comes first for just half of the pairs.
  claim 2 * @pairs.count(pair => pair.first.is_high()) == pair_count
  claim every pair in @pairs { pair.first.load.suits(@kind) }
  claim if @kind is :market { is_spread_out(@pairs.map(pair => pair.first.load.worth())) }

// The three dearest together are worth at least 120 more than the three cheapest.
pub spec fn is_spread_out(worths: [Int]) -> Bool {
  worths.size == 6 and worths.sorted()[3..].sum() - worths.sorted()[..3].sum() >= 120
}

pub fn Traffic.cart(self, turn: Turn) -> Cart {
  if turn < pair_count { @pairs[turn].first } else { @pairs[@returns[turn - pair_count]].second }
}

// When the other cart with this one's goods crosses.
pub fn Traffic.twin_of(self, turn: Turn) -> Turn {
  claim never panics
  claim terminates
  claim if turn < pair_count {
    result >= pair_count and @returns[result - pair_count] == turn
  } else {
    result == @returns[turn - pair_count] and result < pair_count
  }

  if turn >= pair_count { return @returns[turn - pair_count] }
  prove range_list(0, pair_count)[turn] == turn and @returns.has(turn)
  pair_count + (@returns.find(turn) else panic("every load returns"))
}

pub proof fn twin_is_found(traffic: Traffic, turn: Turn) { claim traffic.twin_of(turn) returns _ }

// The brief's rules, for any cart that a player meets.
pub proof fn every_cart_has_a_twin(traffic: Traffic, turn: Turn) {
  spec twin_turn = traffic.twin_of(turn)
  spec cart = traffic.cart(turn)
  spec twin = traffic.cart(twin_turn)
  claim traffic.twin_of(twin_turn) == turn
  claim (twin_turn - turn).abs() - 1 >= 3
  claim every good: load.Good { cart.load.count(good) == twin.load.count(good) }
  claim cart.load.worth() == twin.load.worth()
  claim cart.load.places != twin.load.places
  claim min(cart.number, twin.number) < cart.load.worth() < max(cart.number, twin.number)
}

// Only a cart's twin has its goods, so the same goods never cross close together.
pub proof fn only_twins_share_goods(traffic: Traffic, turn: Turn, other: Turn) {
  claim if other != turn and traffic.cart(turn).load.has_same_goods(traffic.cart(other).load) {
    other == traffic.twin_of(turn)
  }
}

// The first six carts that a player meets are each the first of a pair, and just three of them get
// a number above their worth.
pub proof fn order_is_balanced(traffic: Traffic) {
  claim every turn: Turn { (turn < traffic.twin_of(turn)) == (turn < 6) }
  claim range_list(0, 6).count(turn => is_over_worth(traffic, turn)) == 3
}

spec fn is_over_worth(traffic: Traffic, turn: Int) -> Bool {
  0 <= turn < cart_count and traffic.cart(turn).number > traffic.cart(turn).load.worth()
}

// The same kind and seed always give the same day, which is how a day is saved and shared.
pub fn deal(kind: Kind, seed: u32) -> Traffic {
  claim result.kind == kind

  // A market's generator is one that no ordinary day has, so neither day gives the other away.
  var rng = random.new(if kind is :market { -1 - Int(seed) } else { Int(seed) })
  loads = match kind {
    :ordinary => rng.sample(loads_for(:ordinary), pair_count)
    :market => pick_market_loads(edit rng)
  }

  Traffic { kind, pairs: deal_pairs(loads, edit rng), returns: deal_returns(edit rng) }
}

// Picks until the loads are far enough apart in worth, which about one try in six manages.
fn pick_market_loads(edit rng: Rng) -> List<Load> {
  claim result.size == pair_count and result.all_distinct(load => load.mix())
  claim every load in result { load.suits_market_day() }
  claim is_spread_out(result.map(load => load.worth()))

  stock = loads_for(:market)
  loop {
    loads = rng.sample(stock, pair_count)
    worths = loads.map(load => load.worth()).sorted()
    if worths[3..6].sum() - worths[0..3].sum() >= least_spread { return loads }
  }
}

fn deal_pairs(loads: [Load], edit rng: Rng) -> List<DealtPair> {
  require loads.size == pair_count
  proved require loads.all_distinct(load => load.mix())
  claim result.size == pair_count
  claim result.all_distinct(pair => pair.first.load.mix())
  claim 2 * result.count(pair => pair.first.is_high()) == pair_count
  claim every pair in result {
    any load in loads { pair.first.load.mix() == load.mix() }
  }

  claim result.map(pair => pair.first.load.worth()).sorted()
    == loads.map(load => load.worth()).sorted()

  lows = shuffled(wheel.low_numbers, edit rng)
  highs = shuffled(wheel.high_numbers, edit rng)
  var pairs = List<DealtPair>()
  for at in 0..pair_count {
    invariant pairs.size == at and pairs.count(pair => pair.first.is_high()) == (at + 1) / 2
    invariant every done in 0..at { pairs[done].first.load.mix() == loads[done].mix() }

    pairs.push(deal_pair(loads[at], lows[at], highs[at], at % 2 == 0, edit rng))
  }

  prove pairs.map(pair => pair.first.load.worth()) == loads.map(load => load.worth())
  rng.shuffle(edit pairs)
  pairs
}

fn deal_pair(
  goods: Load,
  low: LowNumber,
  high: HighNumber,
  is_high_first: Bool,
  edit rng: Rng,
) -> DealtPair {
  proved require wheel.low_numbers.has(low) and wheel.high_numbers.has(high)
  claim result.first.is_high() == is_high_first
  claim result.first.load.mix() == goods.mix()

  morning = goods.rearranged(edit rng)
  afternoon = morning.rearranged(edit rng)
  DealtPair {
    first: Cart { load: morning, number: if is_high_first { high } else { low } },
    second: Cart { load: afternoon, number: if is_high_first { low } else { high } },
  }
}

// Shuffles until no load comes back too soon, which about one order in four manages.
fn deal_returns(edit rng: Rng) -> List<Int> {
  claim is_permutation(result, range_list(0, pair_count))
  claim every at, pair in result { pair_count + at - pair - 1 >= fewest_between }

  loop {
    returns = shuffled(List.filled_by(pair_count, at => at), edit rng)
    if are_spaced_out(returns) { return returns }
  }
}

fn are_spaced_out(returns: [Int]) -> Bool {
  for at, pair in returns {
    if pair_count + at <= pair + fewest_between { return false }
  }

  true
}

fn shuffled<T: Owned>(take items: List<T>, edit rng: Rng) -> List<T> {
  rng.shuffle(edit items)
  items
}
