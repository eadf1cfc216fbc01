// The dealer lays tracks so that certain boxes meet at certain hours. That's only a proposal. It's
// dealt if the clerk, who isn't told of the meetings, can find a way through it.
import random { Rng }
import ./application { Application }
import ./chances { Target, is_clear, turns_on_the_quarter }
import ./clerk
import ./deal { Deal }
import ./geometry { Point }
import ./layout { Layout }
import ./office_time { cycle, hour, quarter }
import ./paperwork { Form, Paperwork }
import ./room { Room }
import ./sheet { Press, Sheet, desk }
import ./slips { is_sound, survives_slips }
import ./track { Track }

// A form that has no sheet yet.
pub data Blank { needs: List<Size>, hours: Int }

// Boxes that should all be beneath one point, so many hours after the first meeting. At most one of
// their forms can have been at an earlier meeting, and every form has to be at some meeting.
pub data Meeting { hours: Int, targets: List<Target> }

pub data Recipe { blanks: List<Blank>, meetings: List<Meeting>, layouts: List<Layout>, ink: Size }

const rounds = 40
const proposals_in_a_round = 150
const tries_for_a_track = 60

// How far a sheet travels along each kind of track. They all move at about the same speed.
const journeys = [
  Point { x: 1200, y: 0 },
  Point { x: 0, y: 1000 },
  Point { x: 1100, y: 0 },
  Point { x: 880, y: 660 },
  Point { x: 880, y: -660 },
]

// The same seed always gives the same deal. Its plan has one press for each meeting.
pub fn deal(recipe: Recipe, seed: Int) -> Deal? {
  claim if result is some(found) {
    are_as_ordered(found.paperwork.forms, recipe) and found.paperwork.ink == recipe.ink
  }

  // A Deal's own claim would be met by a plan that only a machine could follow.
  claim if result is some(found) {
    any room: Room { survives_slips(found.paperwork, [], found.plan, room) }
  }

  var rng = random.new(seed)
  for _ in 0..rounds {
    proposals = List.filled_by(proposals_in_a_round, _ => propose(recipe, edit rng))
    prove every proposal in proposals {
      if proposal is some(laid) { are_as_ordered(laid, recipe) }
    }

    forms = proposals.filter_map(proposal => proposal).min_by(crowding) else continue
    scant = Paperwork { forms, ink: recipe.meetings.size }
    plan = clerk.find_plan(Application(scant), 0, :tight) else continue
    if plan.size < recipe.meetings.size { continue }
    if checked_deal(Paperwork { forms, ink: recipe.ink }, plan) is some(found) { return found }
  }

  none
}

// Deals paperwork whose tracks are already laid, if the clerk can finish it with the ink there is.
pub fn deal_as_laid(paperwork: Paperwork) -> Deal? {
  claim if result is some(found) { found.paperwork == paperwork }
  claim if result is some(found) {
    any room: Room { survives_slips(found.paperwork, [], found.plan, room) }
  }

  checked_deal(paperwork, try clerk.find_plan(Application(paperwork), 0, :tight))
}

// A deal, if the clerk's plan wins and a hand could follow it.
fn checked_deal(paperwork: Paperwork, plan: List<Press>) -> Deal? {
  claim if result is some(found) { found.paperwork == paperwork }
  claim if result is some(found) {
    any room: Room { survives_slips(found.paperwork, [], found.plan, room) }
  }

  found = try Deal.of(paperwork, plan)
  if not is_sound(Application(found.paperwork), found.plan, :tight) { return none }
  with_more_room(found)
}

// Tight room alone decides which desk is dealt and how many presses it takes, since an address has
// to go on naming the same one. Only then does the clerk look for a roomier way through it.
fn with_more_room(found: Deal) -> Deal {
  claim result.paperwork == found.paperwork and result.plan.size == found.plan.size
  claim result == found or survives_slips(result.paperwork, [], result.plan, :ample)

  plan = clerk.roomier_plan(Application(found.paperwork), 0, found.plan) else return found
  if plan.size < found.plan.size { return found }
  Deal.of(found.paperwork, plan) else found
}

// The forms have the very prerequisites and lifetimes that the recipe asks for.
spec fn are_as_ordered(forms: [Form], recipe: Recipe) -> Bool {
  forms.size == recipe.blanks.size and every index, form in forms {
    form.needs == recipe.blanks[index].needs
      and form.lifetime == recipe.blanks[index].hours * hour
      and is_well_laid(form.sheet.layout, form.sheet.track)
  }
}

// The sheet is wholly on the desk at both ends of its rail, and so all the way along it. It turns
// round only when the clerk expects it to.
spec fn is_well_laid(layout: Layout, track: Track) -> Bool {
  turns_on_the_quarter(track) and every corner in [track.start, track.end] {
    desk.left <= corner.x <= desk.right - layout.width
      and desk.top <= corner.y <= desk.bottom - layout.height
  }
}

// How much paper is hidden under other paper over a cycle. Tracks that are laid at random tend to
// leave the forms in one unreadable heap.
fn crowding(forms: List<Form>) -> Int {
  var hidden = 0
  for time in 0..cycle by hour {
    papers = forms.map(form => form.sheet.paper_at(time))
    for index, upper in papers {
      for lower in papers[index + 1..] {
        if upper.overlap(lower) is some(shared) { hidden += shared.width() * shared.height() }
      }
    }
  }

  hidden
}

fn propose(recipe: Recipe, edit rng: Rng) -> List<Form>? {
  claim if result is some(forms) { are_as_ordered(forms, recipe) }

  var sheets = Map<Size, Sheet>()
  var unused = List<Point>()
  var presses = List<Press>()
  opening = rng.between(3, 6) * hour
  for meeting in recipe.meetings {
    invariant every _, sheet in sheets { is_well_laid(sheet.layout, sheet.track) }

    time = opening + meeting.hours * hour
    point = meeting_point(meeting, sheets, time, edit rng)
    presses.push(Press { time, point })
    for target in meeting.targets {
      if sheets.has(target.form) { continue }

      // Journeys are dealt like cards, so that sheets cross and don't travel together.
      if unused.is_empty() { unused = rng.sample(journeys, journeys.size) }
      layout = try rng.choice(recipe.layouts)
      corner = point.minus(layout.box(target.field).center())
      track = try track_through(corner, time, try unused.pop(), layout, edit rng)
      sheets[target.form] = Sheet { layout, track }
    }
  }

  // A case's tip tells of its meetings, so none may be spoiled by a box that cancels.
  if sheets.any((_, sheet) => presses.any(press => not is_clear(sheet, press, :tight))) {
    return none
  }

  List.filled_by(recipe.blanks.size, index => {
    blank = recipe.blanks[index]
    sheet = sheets.get(index) else panic("a form is at no meeting")
    Form { sheet, needs: blank.needs, lifetime: blank.hours * hour }
  })
}

// A sheet that already has a track can't be moved, so the others come to it.
fn meeting_point(meeting: Meeting, sheets: Map<Size, Sheet>, time: Int, edit rng: Rng) -> Point {
  for target in meeting.targets {
    if sheets.get(target.form) is some(sheet) { return sheet.box_at(target.field, time).center() }
  }

  inner = desk.grown(-350)
  Point { x: rng.between(inner.left, inner.right), y: rng.between(inner.top, inner.bottom) }
}

// A track that has the sheet's corner at this point at this time, and keeps the sheet on the desk.
fn track_through(
  corner: Point,
  time: Int,
  journey: Point,
  layout: Layout,
  edit rng: Rng,
) -> Track? {
  claim if result is some(track) { is_well_laid(layout, track) }

  for _ in 0..tries_for_a_track {
    lead = rng.below(cycle / quarter) * quarter
    traveled = Track { start: Point { x: 0, y: 0 }, end: journey, lead }.position(time)
    start = corner.minus(traveled)
    end = start.plus(journey)
    reach = layout.paper().moved(start).joined(layout.paper().moved(end))
    if desk.grown(-20).encloses(reach) { return Track { start, end, lead } }
  }

  none
}
