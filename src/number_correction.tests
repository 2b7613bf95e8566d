import random
import ./correction { corrected }
import ./drawn { drawn_tangle, numbers, one_of }
import ./model { Visit, approved }
import ./samples { filed, given, seen }
import ./sighting { sightings_of }

// Returns the numbers of north/1 and then of its copy, south/9.
fn numbers_after(approvals: Str) -> Text {
  observation = seen("2022-07-03", "A1:L B8:R")
  records = [filed("north/1", observation), filed("south/9", observation, copy_of: "north/1")]
  corrected(sightings_of(records)[0], given(approvals)).numbers_in_any_record().join(" ")
}

test numbers_after {
  ""                            => "A1 B8 A1 B8"
  "north/1:B8=B3"               => "A1 B3 A1 B3"
  "south/9:B8=B3"               => "A1 B3 A1 B3"
  "south/1:B8=B3"               => "A1 B8 A1 B8"
  "north/1:B6=B3"               => "A1 B8 A1 B8"
  "north/1:B8=B3 north/1:B8=B6" => "A1 B6 A1 B6"
  "north/1:B8=B3 north/1:B3=B5" => "A1 B3 A1 B3"
  "north/1:B8=A1 north/1:A1=B8" => "A1 B8 A1 B8"
  "north/1:B8=A1"               => "A1 B8 A1 B8"
  "north/1:B8=A1 south/9:A1=A7" => "A7 A1 A7 A1"
  "north/1:B8=B3 north/1:B8=A1" => "A1 B8 A1 B8"
  "north/1:B8=B3 north/1:B8=B8" => "A1 B8 A1 B8"
  "north/1:B8=B3 north/1:B3=B8" => "A1 B3 A1 B3"
}

test "each record is corrected as a plain model's is, and not again once it's mended" (seed: u64) {
  var rng = random.new(seed)
  for _ in 0..20 {
    tags = List<Text>.filled_by(1 + rng.below(4), _ => one_of(edit rng, numbers[..5]))
    original = filed("north/1", seen("2022-07-03", tags.join(" ")))
    unmended = filed("south/9", original.observation, copy_of: "north/1")
    approvals = drawn_tangle(edit rng, original)
    first = corrected(sightings_of([original])[0], approvals)
    records = [filed("north/1", first.observation), unmended]
    again = corrected(sightings_of(records)[0], followed_approvals(first.verdicts))
    expect again.observation == first.observation
      and again.copies[0].observation == first.observation

    with_all = corrected(sightings_of(records)[0], approvals)
    plain = approved(Visit { records }, approvals)
    expect with_all.observation == plain.observation() and with_all.copies == plain.records[1..]
    expect Set.of(followed_approvals(with_all.verdicts)) == Set.of(plain.followed)
  }
}
