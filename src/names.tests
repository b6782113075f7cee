import random
import ./job_file { InvalidJob, parse, refusal }
import ./job_text { example }

test "refuses names that only differ in what can't be seen" {
  expect refusal(`"cloud"`, `"sky "`) == `two colors are named "sky "`
  expect refusal(`"name": "red"`, `"name": "blue "`) == `two stock paints are named "blue "`
  expect refusal(`"cloud"`, `"\u00ad"`)
    == `"colors[3].name": can't be blank or have control characters`
}

test "the blank Braille pattern counts as a space in a name" {
  expect refusal(`"sky"`, `"sun\u2800"`) == `two colors are named "sun"`
  expect refusal(`"sky"`, `"\u2800"`)
    == `"colors[0].name": can't be blank or have control characters`
  expect refusal(`"name": "yellow"`, `"name": "\u2800"`)
    == `"stocks[2].name": can't be blank or have control characters`
}

// Each row has the ways to write one thing that a reader sees, as they would be in JSON.
const spellings: List<List<Str>> = [
  ["e"],
  ["E"],
  [`\u2801`],
  ["é", `e\u0301`],
  ["ệ", `e\u0323\u0302`, `e\u0302\u0323`, `ê\u0323`],
  ["한", `\u1112\u1161\u11ab`],
  ["x y", "x  y", `x\u00a0y`, `x \u200b y`, `x\u2800y`, `x\u2800 \u2800y`],
  ["xy", `x\u00ady`, `x\u200dy`],
]

const unseen: List<Str> = ["", "", `\u00ad`, `\u200b`, `\u2060`, `\ufe0f`, `\ufeff`]
const margins: List<Str> = ["", "", " ", `\u00a0`, `\u3000`, `\u00ad `, `\u2800`, `\u2800\u00ad `]

// Returns one of the ways to write a name that reads as these rows of `spellings`.
fn any_spelling(edit rng: random.Rng, reading: [Size]) -> Text {
  var name = copy margins[rng.below(margins.size)]
  for row in reading {
    name.add(spellings[row][rng.below(spellings[row].size)])
    name.add(unseen[rng.below(unseen.size)])
  }

  name + margins[rng.below(margins.size)]
}

test "two names are accepted just when a reader can see them and tell them apart" (seed: u32) {
  var rng = random.new(seed)
  first = List.filled_by(rng.below(3), _ => Size(rng.below(spellings.size)))
  other = List.filled_by(rng.below(3), _ => Size(rng.below(spellings.size)))
  second = each(first, other)
  (one, another) = each((`"sky"`, `"cloud"`), (`"white"`, `"red"`))
  source = example
    .replace(one, "\"{any_spelling(edit rng, first)}\"")
    .replace(another, "\"{any_spelling(edit rng, second)}\"")
  if first.is_empty() or second.is_empty() or first == second {
    expect parse(source) fails InvalidJob { .. }
  } else {
    expect parse(source).colors.size == 4
  }
}
