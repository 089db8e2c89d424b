// Puts what has happened into words.
import ./arrangements
import ./fountain { Fountain, Progress }
import ./pictures { gate_name }
import ./tubes { Link }

const arrangement_count = arrangements.all_rows.size

fn quality(wrong_count: Size) -> Text {
  "The fountain sorts {arrangement_count - wrong_count} of the {arrangement_count} arrangements"
}

pub fn look(state: Fountain) -> Text {
  "{pictures.of_gates(state.gates)}\n{quality(state.count_wrong())}."
}

pub fn built(link: Link, progress: Progress) -> Text {
  sorted_before = arrangement_count - progress.wrong_before
  "Built {gate_name(link)}. {quality(progress.wrong_after)} (it was {sorted_before})."
}
