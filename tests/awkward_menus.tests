// Makes up menus whose labels may clash. refused_labels.tests checks which of them build, and
// labels.tests and closing_marks.tests check how those are read.

import random { Rng }
import tinytalk { Options }
import ./helpers { counties }

// Thirty wards, of which two have these names.
pub fn wards(second: Str, twenty_fifth: Str) -> List<Text> {
  var labels = List.filled_by(30, at => "Ward {at + 1}")
  labels[1] = second
  labels[24] = twenty_fifth
  labels
}

// A label is one of these words, and then one of these endings.
const words: List<Text> = [
  "0", "1", " 2", "٣", "+4", "05", "18", "1.5", "More", "next", "Vote", "VOTE", "Да", "да",
  "Ward ٧", "ward 7", "Sí", "Si", "Lamu", "Wajir", "",
]

pub const endings: List<Text> = ["", "", "", " ", ".", "...", "?", " )", "!,", "।", "۔", "。\n"]

pub data Sample { words: List<Text>, labels: List<Text>, options: Options }

fn one_of(edit rng: Rng, texts: [Text]) -> Text { texts[rng.below(texts.size)] }

pub fn random_menu(seed: Int) -> Sample {
  var rng = random.new(seed)
  drawn = List.filled_by(1 + rng.below(6), _ => one_of(edit rng, words))
  labels = drawn.map(word => word + one_of(edit rng, endings))
  more_label = one_of(edit rng, words) + one_of(edit rng, endings)
  screen_limit: Size? = if rng.chance(0.2) { none } else { 30 + rng.below(20) }
  Sample { words: drawn, labels, options: Options { screen_limit, more_label, retry_text: "" } }
}

const odd_labels: List<Text> = ["2", "2.", "1)", "0.", "<two>.", "Next", "next!", "Next.", "?"]

// The labels and options of each split menu that has two odd labels, and then the counties.
pub fn each_odd_split_menu() -> (List<Text>, Options) {
  first_two = [each(0..odd_labels.size), each(0..odd_labels.size)].map(at => odd_labels[at])
  (first_two + counties, Options { screen_limit: 70, more_label: each("Next", "Next.", "2.") })
}
