import ./almanac { seasons }
import ./design { first_design }
import ./film
import ./samples { followed_by, sweep }
import ./tasting

fn json_of(code: Str) -> Text {
  (codec.from_base64_exact(code, codec.base64_url_safe) else panic("it's not a code")).utf8_lossy()
}

fn forged(from: Str, to: Str) -> Text {
  honest = json_of(write(first_design, sweep))
  if not honest.contains(from) { panic("there's nothing to replace") }
  codec.base64_url(honest.replace(from, to))
}

test "a link that has been sent keeps its text, and the id that work on it is saved under" {
  sent = `{"design":{"title":"My Cave","layout":{"rows":[3]},"days":8,`
    + `"deliveries":[{"kind":"brie","days":[1,2,4,7]}]},"cards":[`
    + `[0,{"until":{"sense":"at_chute","is_negated":false}}],[1,{"act":"right"}],`
    + `[0,{"until":{"sense":"at_hatch","is_negated":false}}],[1,{"act":"left"}],[1,{"act":"lift"}],`
    + `[1,{"when":{"sense":"at_hatch","is_negated":true}}],[2,{"act":"turn"}],`
    + `[1,{"act":"right"}],[1,{"act":"put"}],[1,{"act":"left"}]],"chalk":[]}`
  expect json_of(write(first_design, sweep)) == sent
  expect read(codec.base64_url(sent)).id == "guest-p_senqaMi7DncIqqMFYxUm8jGMola4FSfP7exnX4Z6A"
}

test "each season comes through a link with its shape, wheels, cards and chalk" {
  original = seasons[each(0..8)]
  design = Sketch {
    title: "Chez <b>Zoé</b> & co #100% 🧀",
    layout: original.layout,
    days: original.days,
    deliveries: original.deliveries,
    parmesan: original.resident?.1,
  }.settle()

  guest = read(write(design, samples.solution_of(original)))
  expect guest.title == design.title and guest.solution == original.solution
  expect (guest.layout, guest.days, guest.resident)
    == (original.layout, original.days, original.resident)
  expect guest.deliveries == original.deliveries.sorted_by(it => Int(it.kind))
}

test "a link doesn't depend on the cards' ids, or on which shelf was chalked first" {
  var one = sweep, other = sweep
  other.routine = Routine { lines: sweep.routine.lines.map(it => Line { ..it, id: 99 - it.id }) }
  for column in [1, 3] { one.rechalk(Spot { column, tier: 0 }) }
  for column in [3, 1] { other.rechalk(Spot { column, tier: 0 }) }
  expect write(first_design, one) == write(first_design, other)
}

test "another title or another solution is another link, with work of its own" {
  codes = [
    write(first_design, sweep),
    write(first_design, followed_by(sweep, "Left")),
    write(Sketch { ..first_design, title: "My cave" }, sweep),
  ]
  expect Set.of(codes.map(code => read(code).id)).size == 3
}

test "a link that's cut short anywhere is unreadable" {
  code = write(first_design, sweep)
  for size in 0..code.size { expect read(code.first_bytes(size)) fails BadLink.unreadable }
}

test "a link whose cards are no outline, or no cards, is unreadable" {
  (from, to) =
    each(("[[0,", "[[1,"), ("[2,", "[3,"), ("[2,", "[-1,"), ("turn", "brush"), ("chalk", "chalks"))
  expect read(forged(from, to)) fails BadLink.unreadable
}

test "a link is refused whenever Apply would refuse its design" {
  expect read(forged("My Cave", "")) fails BadLink.refused(:title)
  expect read(forged("[3]", "[]")) fails BadLink.refused(:tiers)
  expect read(forged("[3]", "[4000000000]")) fails BadLink.refused(:shelves)
  expect read(forged(":8", ":4000000000")) fails BadLink.refused(:days)
  expect read(forged("brie", "parmesan")) fails BadLink.refused(:cheeses)
  expect read(forged(":8", `:8,"parmesan":{"column":1,"tier":900}`)) fails BadLink.refused(
    :parmesan_adrift
  )
  expect read(forged("[1,2,4,7]", "[-9,7]")) fails BadLink.refused(:nothing_ripens)
}

test "a link's later days are dropped, as Apply drops them" {
  expect read(forged("[1,2,4,7]", "[1,2,4,7,9]")).deliveries == first_design.deliveries
}

test "a link is refused if its solution neglects a wheel" {
  expect read(forged("turn", "wash")) fails BadLink.unsolved
  expect read(forged("[3]", "[4]")) fails BadLink.unsolved
  expect read(write(first_design, Plan {})) fails BadLink.unsolved
}

test "a link's solution can't lean on chalk where there's no shelf" {
  text = json_of(forged(`"at_hatch","is_negated":true`, `{"chalked":"ring"},"is_negated":true`))
  cheat = text.replace(`"chalk":[]`, `"chalk":[[{"column":0,"tier":0},"ring"]]`)
  expect cheat != text
  expect read(codec.base64_url(cheat)) fails BadLink.unsolved
}

test "a link with any one byte changed is refused, or has a solution that works" (
  at: u16,
  byte: u8,
) {
  var bytes = json_of(write(first_design, sweep)).into_bytes()
  bytes[Int(at) % bytes.size] = byte % 128
  guest = read(codec.base64_url(bytes)) catch _ { return }
  expect tasting.taste(film.shoot(guest, samples.solution_of(guest)).end).neglected().is_empty()
}
