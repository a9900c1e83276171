// The report and the plan for people to read. Each is passed on a line at a time, since it can be
// very long.
import ./builds { Piece }
import ./flaws { is_misleading }
import ./gallery { Assignment, Gallery, Rejection }
import ./looks { Look }
import ./plan { Plan, Tally, taken_on }
import ./product { Product }
import ./shooting { Shot }

fn listed(choices: [(Text, Text)]) -> Text {
  choices.map(((option, value)) => "{option}={value}").join(", ")
}

fn with_choices(name: Str, choices: [(Text, Text)]) -> Text {
  if choices.is_empty() { name } else { "{name} ({listed(choices)})" }
}

fn caption(product: Product, look: Look) -> Text {
  with_choices(product.views[look.view].name, look.choices(product))
}

fn title(product: Product) -> Text { "{product.id} revision {product.revision}" }

fn combinations(count: Int) -> Text { count.with_noun("combination", "combinations") }
fn gaps(count: Int) -> Text { count.with_noun("gap", "gaps") }

fn pictures_to_fill(tally: Tally) -> Text {
  "{tally.pictures.with_noun("picture", "pictures")} to fill {gaps(tally.gaps)}"
}

fn write_gallery<E>(gallery: Gallery, line: fn(Str) fails E) {
  sold = combinations(gallery.looks.sold_count)
  line("Gallery of {title(gallery.product)}: {sold} sold, {gaps(gallery.gap_count())}")
  for look, group in gallery.looks.groups {
    assigned = gallery.pictures.get(look) else continue
    line("  {caption(gallery.product, look)}, for {combinations(group.count)}")
    for image in assigned { line("    {image.id} {image.url}") }
  }

  line("")
}

fn write_rejections<E>(heading: Str, rejections: [Rejection], line: fn(Str) fails E) {
  if rejections.is_empty() { return }

  line("{heading}: {rejections.size.with_noun("image", "images")}")
  for rejection in rejections {
    line("  {rejection.image.id} {rejection.flaw.explanation()}")
  }

  line("")
}

fn write_shots<E>(galleries: [Gallery], shots: [Shot], line: fn(Str) fails E) {
  if shots.is_empty() { return line("Shooting list: nothing to shoot") }

  total = Tally { pictures: shots.size, gaps: shots.sum(shot => shot.gaps_filled) }
  line("Shooting list: {pictures_to_fill(total)}")
  for at, shot in shots {
    subject = galleries[shot.gallery].product
    line("  {at + 1}. {title(subject)}, {caption(subject, shot.look)}: {gaps(shot.gaps_filled)}")
    hidden = shot.hidden_choices(subject)
    if not hidden.is_empty() { line("       shoot it with {listed(hidden)}") }
  }
}

pub fn write<E>(assignment: Assignment, shots: [Shot], line: fn(Str) fails E) {
  for each in assignment.galleries { write_gallery(each, line) }

  misleading = assignment.rejections.filter(each => is_misleading(each.flaw))
  unclear = assignment.rejections.filter(each => not is_misleading(each.flaw))
  write_rejections("Would mislead shoppers", misleading, line)
  write_rejections("Left out until the tags are corrected", unclear, line)
  write_shots(assignment.galleries, shots, line)
}

fn write_piece<E>(galleries: [Gallery], label: Str, piece: Piece, line: fn(Str) fails E) {
  subject = galleries[piece.gallery].product
  name = with_choices(title(subject), subject.choices(piece.combination))
  line("  {label} {name}: {gaps(piece.gaps)}")
  for picture in piece.pictures {
    line("       {caption(subject, picture.look)}: {gaps(picture.gaps)}")
  }
}

pub fn write_plan<E>(
  galleries: [Gallery],
  planned: Plan,
  lists_samples: Bool,
  line: fn(Str) fails E,
) {
  sample_count = planned.samples.size.with_noun("sample", "samples")
  build_count = planned.builds.size.with_noun("build", "builds")
  pieces = if lists_samples { "{sample_count} and {build_count}" } else { build_count }
  line("Plan: {pieces} for {pictures_to_fill(taken_on(planned.samples, planned.builds))}")
  for used in planned.samples { write_piece(galleries, "Sample:", used.piece, line) }
  for at, build in planned.builds { write_piece(galleries, "{at + 1}.", build, line) }

  line("Left: {pictures_to_fill(planned.left)}")
  complete = planned.complete
  line(
    "Complete combinations: {complete.now.with_commas()} now, "
      + "{complete.after.with_commas()} after this plan, of {complete.of.with_commas()}"
  )
}
