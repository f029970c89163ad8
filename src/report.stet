// Puts the page together for the planner. Its parts word the sections, and say what harm it can't
// do.
part report/verdict, report/changes, report/tables, report/argument, report/harms

import big { Nat }
import unicode
import ./counting { Argument }
import ./even { evenly_staffed }
import ./goal { Goal }
import ./mending { Mending }
import ./pattern { picture }
import ./plan { answers }
import ./problem { Need, Start }
import ./request { Request, is_in_order }
import ./roster {
  Roster, count_at, count_officers, count_on_duty, is_laid_out_for, list_places, one_fewer,
  places_of, size_of, staffed, staffed_repeats,
}
import ./search { Solution }
import ./shapes { pattern_positions, to_roster }
import ./team { is_enough, no_smaller_team }
import ./wording { officer_words, officers }

pub fn report(request: Request, solution: Solution, mending: Mending? = none) -> Text {
  proved require solution.problem.poses(request.needs(), request.patterns)
  proved require is_in_order(request.days)
  proved require if mending is some(mended) { answers(mended, request, solution) }
  claim verdict_words(solution).is_prefix_of(result.bytes)

  // The opening paragraph is the summary and any warning that's due, and then comes a blank line.
  claim (
    summary(solution).bytes + warning_words(request.days.size, solution.problem.needs.size) + "\n"
  ).is_prefix_of(result.bytes)

  // With a roster in use, the next paragraph compares it with the new one.
  claim if mending is some(mended) {
    (
      summary(solution).bytes
        + warning_words(request.days.size, solution.problem.needs.size)
        + "\n"
        + comparison_words(mended)
        + "\n"
    ).is_prefix_of(result.bytes)
  }

  var sections: List<Text> = [opening(request, solution)]
  if mending is some(mended) {
    sections += [comparison(mended)] + change_tables(request, mended)
  }

  printed = mending?.roster else to_roster(solution.problem, solution.tally)
  sections += roster_tables(request, solution.problem.needs, printed)
  if solution.problem.needs.any(need => need > 0) {
    sections += counting_argument(request, solution)
  }

  if solution.lower_bound > solution.argument.bound { sections.push(search_note(solution)) }

  // Each section ends with a line break, so this leaves a blank line between them.
  sections.join("\n")
}

fn pattern_name(at: Size) -> Text { "P{at + 1}" }

// The first column has labels.
fn table_of_numbers(rows: [List<Text>]) -> Text {
  var alignments = List.filled(rows[0].size, unicode.Align.right)
  alignments[0] = :left
  unicode.format_table(rows, alignments)
}
