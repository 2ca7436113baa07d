// Turns the solvers' reports into a verdict on each dish.

import ./blame { Culprit, FaultTally }
import ./chain_rules { are_fitted, are_still_open, are_the_kept, is_due, stay_faulty }
import ./chains { are_the_linked, has_chain, has_odd_loop_among }
import ./measurement { Measurement }
import ./options { Options }
import ./partners { Roster }
import ./reports { SolverReport }
import ./rules { pairs_among }
import ./sky { Prediction }
import ./sums { Sums }
import ./totals { shows_pairs }
import ./verdicts { Verdict }

// A faulty dish makes its partners fit badly too, so only the worst dish is set aside each time,
// and the rest are then solved afresh.
internal type Inquiry {
  internal readonly prediction: read Prediction,
  internal readonly options: Options,
  internal readonly usable: ProofOnly<List<Measurement>>,
  internal readonly verdicts: List<Verdict>,
  internal readonly roster: Roster,
  internal readonly faults: FaultTally,
  internal readonly is_over: Bool,
}
  claim 0 <= @options.reference < @verdicts.size and @options.max_misfit > 0.0
  claim identical(@roster.usable, @usable)
  claim are_the_kept(@roster.is_kept, @verdicts, @usable, @options.min_partners)
  claim if @is_over {
    are_fitted(@roster.is_kept, @verdicts, @usable, @options.reference)
  } else {
    are_still_open(@verdicts, @usable, @options.reference) and @roster.is_kept[@options.reference]
  }
  claim @faults.count == @verdicts.count(verdict => verdict is :faulty(_))
  claim every verdict in @verdicts { verdict.is_earned(@options.max_misfit) }
  claim every method { @continues(old self) }

// Whether this is the same inquiry, and no dish that had gone has come back.
internal spec fn Inquiry.continues(self, earlier: Inquiry) -> Bool {
  identical(@options, earlier.options)
    and identical(@usable, earlier.usable)
    and @verdicts.size == earlier.verdicts.size
    and stay_faulty(earlier.verdicts, @verdicts)
    and rules.is_part_of(@roster.is_kept, earlier.roster.is_kept)
}

internal fn Inquiry.start(
  exact: Sums,
  prediction: Prediction,
  options: Options,
  usable: ProofOnly<List<Measurement>>,
) -> Inquiry {
  proved require shows_pairs(exact, usable, prediction.dish_count)

  options.check(prediction.dish_count)
  var roster = Roster(prediction.dish_count, usable)
  roster.thin_out(options.min_partners, exact)
  verdicts = List.filled(prediction.dish_count, Verdict.unsolved(:no_chain))
  proof chain_rules.nothing_is_fitted_without_the_reference(
    roster.is_kept, verdicts, usable, options.reference,
  )
  Inquiry {
    prediction,
    options,
    usable,
    verdicts,
    is_over: not roster.is_kept[options.reference],
    roster,
    faults: FaultTally(),
  }
}

// Each look sets a dish aside, or else is the last.
internal spec fn Inquiry.looks_left(self) -> Int {
  if @is_over { 0 } else { @verdicts.size - @faults.count + 1 }
}

// Sets one dish aside, or else gives all of the linked dishes their verdicts.
internal fn Inquiry.act_on(edit self, report: SolverReport, exact: Sums) {
  proved require shows_pairs(exact, @usable, @verdicts.size)
  proved require not @is_over,
    report.suits(pairs_among(@usable, @roster.is_kept), @options.reference)
  proved require if report is :culprit(culprit) { culprit.misfit >= @options.max_misfit }

  claim if succeeds { @looks_left() < (old self).looks_left() }

  if @conclude_or_blame(report) is some(culprit) { @set_aside(culprit, exact) }
}

// Returns the dish that fits worst if any fits too badly, and otherwise ends the inquiry.
internal fn Inquiry.conclude_or_blame(edit self, report: SolverReport) -> Culprit? {
  spec pairs = pairs_among(old @usable, old @roster.is_kept)
  proved require not @is_over, report.suits(pairs, @options.reference)
  proved require if report is :culprit(culprit) { culprit.misfit >= @options.max_misfit }

  claim @faults.count == old @faults.count
  claim if succeeds {
    match result {
      some(culprit) => identical(self, old self)
        and culprit.misfit >= @options.max_misfit
        and has_chain(culprit.dish, pairs, @options.reference)
      none => @is_over
    }
  }

  claim if fails found { found is :not_settled | :out_of_range }

  match report {
    :culprit(culprit) => return culprit
    :fit(fit) => {
      if blame.worst_of(fit, @options.max_misfit) is some(culprit) { return culprit }
      @conclude(fit.dishes, fit.referenced().map(each => Verdict.solved(each)))
    }
    :ambiguous(dishes) => @conclude(dishes, dishes.map(_ => Verdict.unsolved(:ambiguous)))
  }

  none
}

fn Inquiry.set_aside(edit self, culprit: Culprit, exact: Sums) {
  proved require shows_pairs(exact, @usable, @verdicts.size)
  proved require not @is_over, culprit.misfit >= @options.max_misfit
  proved require has_chain(culprit.dish, pairs_among(@usable, @roster.is_kept), @options.reference)

  proof chain_rules.a_kept_chain_is_a_chain(
    culprit.dish, @roster.is_kept, @usable, @options.reference,
  )

  @faults.add(culprit)
  @verdicts[culprit.dish] = :faulty(culprit.misfit)
  @roster.remove(culprit.dish, exact)
  @roster.thin_out(@options.min_partners, exact)
  @is_over = not @roster.is_kept[@options.reference]
  proof chain_rules.nothing_is_fitted_without_the_reference(
    @roster.is_kept, @verdicts, @usable, @options.reference,
  )
}

// Ends with a verdict on each of the linked dishes.
fn Inquiry.conclude(edit self, dishes: [Size], reached: [Verdict]) {
  require reached.size == dishes.size
  proved require every verdict in reached { verdict.is_earned(@options.max_misfit) }
  spec pairs = pairs_among(old @usable, old @roster.is_kept)
  proved require not @is_over, are_the_linked(dishes, pairs, @options.reference)
  proved require every verdict in reached { is_due(verdict, has_odd_loop_among(dishes, pairs)) }

  spec before = @verdicts
  record(edit @verdicts, dishes, reached)
  proof chain_rules.the_last_look_fits_them(
    before, @verdicts, @roster.is_kept, dishes, @usable, @options.reference,
  )
  @is_over = true
}

// The verdicts, once the dishes with too few partners are told from those with no chain.
internal fn Inquiry.final_verdicts(self, exact: Sums) -> List<Verdict> {
  proved require @is_over, shows_pairs(exact, @usable, @verdicts.size)

  claim chain_rules.all_hold(result, @usable, @options)
  claim chain_rules.only_explains_left_out(@verdicts, result, @usable, @options.reference)

  proof chain_rules.a_kept_chain_is_sound(@roster.is_kept, @verdicts, @usable, @options)
  var verdicts = copy @verdicts
  if @options.min_partners > 0 {
    partners.explain_left_out(edit verdicts, exact, @options.reference, @usable)
  }

  proof chain_rules.explaining_completes_them(
    @verdicts, verdicts, @roster.is_kept, @usable, @options,
  )
  verdicts
}

// Gives each of the dishes the verdict that's at the same position in `reached`.
fn record(edit verdicts: [Verdict], dishes: [Size], reached: [Verdict]) {
  require reached.size == dishes.size

  claim every dish, verdict in verdicts {
    if dishes.has(dish) {
      any each in reached { identical(verdict, each) }
    } else {
      identical(verdict, (old verdicts)[dish])
    }
  }

  for at, dish in dishes { verdicts[dish] = reached[at] }
}
