// Reaches a verdict on each dish.

import ./blame { Culprit, FaultTally, Ruling }
import ./chain_rules { are_fitted, are_still_open, are_the_kept, is_due, stay_faulty }
import ./chains { are_the_linked, has_chain, has_odd_loop_among }
import ./coarse { Coarse }
import ./fits { Effort, Fit }
import ./general { Matrix }
import ./leveling
import ./links
import ./measurement { Measurement }
import ./options { Options }
import ./partners { Roster }
import ./quick
import ./reports { SolverReport }
import ./rules { pairs_among }
import ./sifting_rules { are_a_sound_fit }
import ./sky { Prediction }
import ./sums { Sums }
import ./totals { shows_pairs }
import ./verdicts { Verdict }

// The solvers are given only the sums and the usable pairs, so they never see a flagged value.
pub fn judge_dishes(
  measurements: [Measurement],
  prediction: Prediction,
  options: Options,
) -> List<Verdict> {
  claim if succeeds { result.size == prediction.dish_count }
  claim if succeeds {
    every verdict in result { verdict.is_earned(options.max_misfit) }
  }

  claim if succeeds {
    chain_rules.all_hold(result, rules.usable(measurements, prediction), options)
  }

  claim if succeeds {
    rules.is_good_input(measurements, options, prediction.dish_count)
  }

  claim if fails found {
    rules.is_fair(found, measurements, options, prediction.dish_count)
  }

  exact = sums.add_up(measurements, prediction)
  proof totals.sums_show_pairs(exact, measurements, prediction)
  usable: ProofOnly<List<Measurement>> = proof_only(rules.usable(measurements, prediction))
  var inquiry = Inquiry.start(exact, prediction, options, usable)
  inquiry.go_on_quickly(exact)
  if not inquiry.is_over {
    inquiry.finish(measurement.usable(measurements, prediction), exact)
  }

  inquiry.final_verdicts(exact)
}

// The first dish that `judge_dishes` would set aside, or its verdicts if there's none.
internal fn look_once(
  pairs: [Measurement],
  exact: Sums,
  prediction: Prediction,
  options: Options,
) -> Ruling<List<Verdict>> {
  proved require shows_pairs(exact, pairs, prediction.dish_count)
  proved require rules.is_good_input(pairs, options, prediction.dish_count)

  claim if succeeds {
    match result {
      :culprit(culprit) => has_chain(culprit.dish, pairs, options.reference)
      :cleared(found) =>
        found.size == prediction.dish_count and are_a_sound_fit(found, pairs, options)
    }
  }

  claim if fails found { found is :not_settled | :out_of_range }

  var inquiry = Inquiry.start(exact, prediction, options, proof_only(pairs))
  if not inquiry.is_over {
    report = inquiry.quick_report(exact) else {
      inquiry.general_report(inquiry.roster.kept_pairs(pairs), inquiry.matrix(exact), exact)
    }

    if inquiry.conclude_or_blame(report) is some(culprit) { return :culprit(culprit) }
  }

  prove inquiry.faults.count == 0
  :cleared(inquiry.final_verdicts(exact))
}

// A faulty dish makes its partners fit badly too, so only the worst dish is set aside each time,
// and the rest are then solved afresh.
type Inquiry {
  prediction: read Prediction,
  options: Options,
  usable: ProofOnly<List<Measurement>>,
  verdicts: List<Verdict>,
  roster: Roster,

  // This is none if the quick solver isn't worth trying.
  coarse: Coarse?,
  faults: FaultTally,
  is_over: Bool,
}
  claim 0 <= @options.reference < @verdicts.size and @options.max_misfit > 0.0
  claim identical(@roster.usable, @usable)
  claim are_the_kept(@roster.is_kept, @verdicts, @usable, @options.min_partners)
  claim if @is_over {
    are_fitted(@roster.is_kept, @verdicts, @usable, @options.reference)
  } else {
    are_still_open(@verdicts, @usable, @options.reference) and @roster.is_kept[@options.reference]
  }
  claim @faults.count == @verdicts.count(verdict => verdict is :faulty(_))
  claim every verdict in @verdicts { verdict.is_earned(@options.max_misfit) }
  claim every method {
    identical(@options, old @options)
      and identical(@usable, old @usable)
      and @verdicts.size == (old @verdicts).size
      and stay_faulty(old @verdicts, @verdicts)
      and rules.is_part_of(@roster.is_kept, old @roster.is_kept)
  }

fn Inquiry.start(
  exact: Sums,
  prediction: Prediction,
  options: Options,
  usable: ProofOnly<List<Measurement>>,
) -> Inquiry {
  proved require shows_pairs(exact, usable, prediction.dish_count)

  options.check(prediction.dish_count)
  is_worth_trying = quick.is_worth_trying(prediction, options.effort())
  var coarse = if is_worth_trying { some(Coarse.of(exact)) } else { none }
  var roster = Roster(prediction.dish_count, usable)
  roster.thin_out(options.min_partners, edit coarse, exact)
  verdicts = List.filled(prediction.dish_count, Verdict.unsolved(:no_chain))
  proof chain_rules.nothing_is_fitted_without_the_reference(
    roster.is_kept, verdicts, usable, options.reference,
  )
  Inquiry {
    prediction,
    options,
    usable,
    verdicts,
    is_over: not roster.is_kept[options.reference],
    roster,
    coarse,
    faults: FaultTally(),
  }
}

// Each look sets a dish aside, or else is the last.
spec fn Inquiry.looks_left(self) -> Int {
  if @is_over { 0 } else { @verdicts.size - @faults.count + 1 }
}

// Goes on until it's over, or the quick solver gives up.
fn Inquiry.go_on_quickly(edit self, exact: Sums) {
  proved require shows_pairs(exact, @usable, @verdicts.size)

  claim if fails found { found is :poor_fit | :not_settled | :out_of_range }
  claim if succeeds { @looks_left() <= (old self).looks_left() }

  while not @is_over {
    decreases @looks_left()

    report = @quick_report(exact) else return
    @act_on(report, exact)
  }
}

fn Inquiry.quick_report(self, exact: Sums) -> SolverReport? {
  proved require not @is_over, shows_pairs(exact, @usable, @verdicts.size)

  matrix = @coarse else return none
  report = match leveling.level(exact, @prediction, @roster.is_kept) {
    some(leveled) => try examine_both(leveled, exact, matrix, @options)
    none => try quick.examine(exact, matrix, @options)
  }

  if not links.confirms(report, exact, @roster.is_kept, @options.reference, @usable) { return none }

  report
}

// The leveled fit comes first, since a faulty dish can make the ordinary one blame sound dishes.
fn examine_both(leveled: Sums, exact: Sums, matrix: Coarse, options: Options) -> SolverReport? {
  claim if result is some(:culprit(culprit)) { culprit.misfit >= options.max_misfit }

  first = try quick.examine(leveled, Coarse.of(leveled), options)
  :fit(leveled_fit) = first else return first
  if not leveled_fit.is_within(options.max_misfit) { return first }
  second = try quick.examine(exact, matrix, options)
  :fit(fit) = second else return second
  :fit(fit.with_worse_misfits(leveled_fit))
}

// The general solver takes each look that the quick one gives up on.
fn Inquiry.finish(edit self, take pairs: List<Measurement>, exact: Sums) {
  proved require identical(pairs, @usable)
  proved require shows_pairs(exact, @usable, @verdicts.size)

  claim if succeeds { @is_over }
  claim if fails found { found is :poor_fit | :not_settled | :out_of_range }

  matrix = @matrix(exact)
  while not @is_over {
    decreases @looks_left()
    invariant every pair in pairs { rules.has_real_dishes(pair, @verdicts.size) }
    invariant identical(pairs_among(pairs, @roster.is_kept), pairs_among(@usable, @roster.is_kept))

    spec earlier = pairs
    if @roster.is_kept.has(false) {
      pairs.retain(pair => @roster.is_kept[pair.first] and @roster.is_kept[pair.second])
    }

    prove identical(pairs, pairs_among(earlier, @roster.is_kept))
    report = @general_report(pairs, matrix, exact)
    spec before = @roster.is_kept
    @act_on(report, exact)
    @go_on_quickly(exact)
    proof chain_rules.kept_pairs_only_shrink(@usable, before, @roster.is_kept)
  }
}

// The general solver's matrix, without the dishes that are already gone.
fn Inquiry.matrix(self, exact: Sums) -> Matrix {
  var matrix = Matrix.of(exact, @verdicts.size)
  for dish, is_kept in @roster.is_kept {
    if not is_kept { matrix.leave_out(dish) }
  }

  matrix
}

// Takes the usable pairs among the kept dishes.
fn Inquiry.general_report(self, pairs: [Measurement], matrix: Matrix, exact: Sums) -> SolverReport {
  proved require every pair in pairs { rules.has_real_dishes(pair, @verdicts.size) }

  linked = chains.follow(pairs, @verdicts.size, @options.reference)
  if not linked.has_odd_loop { return :ambiguous(linked.dishes) }
  :fit(@general_fit(linked.dishes, matrix, exact))
}

// As with the quick solver, any leveled fit comes first.
fn Inquiry.general_fit(self, dishes: [Size], matrix: Matrix, exact: Sums) -> Fit {
  claim if succeeds { identical(result.dishes, dishes) }
  claim if fails found { found is :not_settled | :out_of_range }

  var is_fitted = List.filled(@verdicts.size, false)
  for dish in dishes { is_fitted[dish] = true }
  effort = @options.effort()
  leveled = leveling.level(exact, @prediction, is_fitted) else return matrix.fit(dishes, effort)

  // Only this fit's misfits are used, so it never has to wait for gains that are barely tied down.
  leveled_fit = Matrix.of(leveled, @verdicts.size).fit(dishes, Effort { ..effort, max_misfit: 0.0 })
  if not leveled_fit.is_within(@options.max_misfit) { return leveled_fit }
  matrix.fit(dishes, effort).with_worse_misfits(leveled_fit)
}

// Sets one dish aside, or else gives all of the linked dishes their verdicts.
fn Inquiry.act_on(edit self, report: SolverReport, exact: Sums) {
  proved require shows_pairs(exact, @usable, @verdicts.size)
  proved require not @is_over,
    report.suits(pairs_among(@usable, @roster.is_kept), @options.reference)
  proved require if report is :culprit(culprit) { culprit.misfit >= @options.max_misfit }

  claim if succeeds { @looks_left() < (old self).looks_left() }

  if @conclude_or_blame(report) is some(culprit) { @set_aside(culprit, exact) }
}

// Returns the dish that fits worst if any fits too badly, and otherwise ends the inquiry.
fn Inquiry.conclude_or_blame(edit self, report: SolverReport) -> Culprit? {
  spec pairs = pairs_among(old @usable, old @roster.is_kept)
  proved require not @is_over, report.suits(pairs, @options.reference)
  proved require if report is :culprit(culprit) { culprit.misfit >= @options.max_misfit }

  claim @faults.count == old @faults.count
  claim if succeeds {
    match result {
      some(culprit) => identical(self, old self)
        and culprit.misfit >= @options.max_misfit
        and has_chain(culprit.dish, pairs, @options.reference)
      none => @is_over
    }
  }

  claim if fails found { found is :not_settled | :out_of_range }

  match report {
    :culprit(culprit) => return culprit
    :fit(fit) => {
      if blame.worst_of(fit, @options.max_misfit) is some(culprit) { return culprit }
      @conclude(fit.dishes, fit.referenced().map(each => Verdict.solved(each)))
    }
    :ambiguous(dishes) => @conclude(dishes, dishes.map(_ => Verdict.unsolved(:ambiguous)))
  }

  none
}

fn Inquiry.set_aside(edit self, culprit: Culprit, exact: Sums) {
  proved require shows_pairs(exact, @usable, @verdicts.size)
  proved require not @is_over, culprit.misfit >= @options.max_misfit
  proved require has_chain(culprit.dish, pairs_among(@usable, @roster.is_kept), @options.reference)

  proof chain_rules.a_kept_chain_is_a_chain(
    culprit.dish, @roster.is_kept, @usable, @options.reference,
  )

  @faults.add(culprit)
  @verdicts[culprit.dish] = :faulty(culprit.misfit)
  @roster.remove(culprit.dish, edit @coarse, exact)
  @roster.thin_out(@options.min_partners, edit @coarse, exact)
  @is_over = not @roster.is_kept[@options.reference]
  proof chain_rules.nothing_is_fitted_without_the_reference(
    @roster.is_kept, @verdicts, @usable, @options.reference,
  )
}

// Ends with a verdict on each of the linked dishes.
fn Inquiry.conclude(edit self, dishes: [Size], reached: [Verdict]) {
  require reached.size == dishes.size
  proved require every verdict in reached { verdict.is_earned(@options.max_misfit) }
  spec pairs = pairs_among(old @usable, old @roster.is_kept)
  proved require not @is_over, are_the_linked(dishes, pairs, @options.reference)
  proved require every verdict in reached { is_due(verdict, has_odd_loop_among(dishes, pairs)) }

  spec before = @verdicts
  record(edit @verdicts, dishes, reached)
  proof chain_rules.the_last_look_fits_them(
    before, @verdicts, @roster.is_kept, dishes, @usable, @options.reference,
  )
  @is_over = true
}

// The verdicts, once the dishes with too few partners are told from those with no chain.
fn Inquiry.final_verdicts(self, exact: Sums) -> List<Verdict> {
  proved require @is_over, shows_pairs(exact, @usable, @verdicts.size)

  claim chain_rules.all_hold(result, @usable, @options)
  claim chain_rules.only_explains_left_out(@verdicts, result, @usable, @options.reference)

  proof chain_rules.a_kept_chain_is_sound(@roster.is_kept, @verdicts, @usable, @options)
  var verdicts = copy @verdicts
  if @options.min_partners > 0 {
    partners.explain_left_out(edit verdicts, exact, @options.reference, @usable)
  }

  proof chain_rules.explaining_completes_them(
    @verdicts, verdicts, @roster.is_kept, @usable, @options,
  )
  verdicts
}

// Gives each of the dishes the verdict that's at the same position in `reached`.
fn record(edit verdicts: [Verdict], dishes: [Size], reached: [Verdict]) {
  require reached.size == dishes.size

  claim every dish, verdict in verdicts {
    if dishes.has(dish) {
      any each in reached { identical(verdict, each) }
    } else {
      identical(verdict, (old verdicts)[dish])
    }
  }

  for at, dish in dishes { verdicts[dish] = reached[at] }
}
