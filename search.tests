// A slow, plain search for the patterns that README.md and NOTES.md allow, to check fit.stet
// against. It's written from those pages, and has to share no code with what it checks.

import ./options { Options }

pub data Choice { slivers: Int, larges: Int, large_width: Int, medium_widths: List<Int> }

fn preferred_medium(options: Options) -> Int {
  options.medium_width else ((options.small_width + options.large_width) / 2)
}

// The slivers that there's room for, by rule 6 of NOTES.md.
fn slivers_asked_for(options: Options) -> Int {
  sliver_and_gap = options.small_width + options.gap
  least_large = min(preferred_medium(options), 3 * sliver_and_gap)
  [1, 2].count(slivers => {
    slivers < options.item_count
      and options.container_width - slivers * sliver_and_gap >= least_large
  })
}

// Every allowed way to fill the container.
pub fn choices(options: Options) -> List<Choice> {
  var found = List<Choice>()
  for slivers in 0..=slivers_asked_for(options) {
    for slots in 1..=options.item_count - slivers {
      gaps = (slivers + slots - 1) * options.gap
      room = options.container_width - slivers * options.small_width - gaps
      if room < slots { break }

      for larges in 1..=slots {
        for large_width in room.ceil_div(slots)..=room / larges {
          mediums = slots - larges
          left_over = room - larges * large_width
          if mediums == 0 and left_over > 0 { continue }

          // They share what's left as evenly as they can, with the wider ones first.
          medium_widths = List.filled_by(mediums, i => (left_over + mediums - 1 - i) / mediums)
          choice = Choice { slivers, larges, large_width, medium_widths }
          if is_allowed(options, choice) and may_be_shown(options, as_shown(options, choice)) {
            found.push(choice)
          }
        }
      }
    }
  }

  found
}

fn is_allowed(options: Options, choice: Choice) -> Bool {
  medium = preferred_medium(options)
  widths = choice.medium_widths
  has_its_slivers = choice.slivers == slivers_asked_for(options)
  shows_every_item = choice.slivers + choice.larges + widths.size == options.item_count

  if has_its_slivers and choice.larges == 1 and widths.is_empty() { return true }
  if not has_its_slivers and not shows_every_item { return false }
  if choice.large_width < medium { return false }
  if not widths.all(width => options.small_width < width < choice.large_width) { return false }
  if widths.all(width => width == choice.large_width - 1) { return true }

  // One or two give way by half, and by what can't be divided among the large slots.
  narrowest = medium - (medium - options.small_width) / 2
  only_just_overflows = shows_every_item and choice.slivers == 0
  widest = if only_just_overflows {
    options.large_width - 1
  } else {
    medium + (options.large_width - medium) / 2
  }

  widths.size <= 2
    and widths.size * narrowest - choice.larges
      < widths.sum()
      < widths.size * widest + choice.larges
}

// Rules 9 and 14 of NOTES.md, and their two exemptions.
fn may_be_shown(options: Options, shown: Choice) -> Bool {
  slots = shown.larges + shown.medium_widths.size
  difference = shown.large_width - options.small_width
  if slots == options.item_count or slots + shown.slivers > difference { return true }
  if shown.medium_widths.is_empty() {
    return shown.larges == 1 or shown.large_width == options.large_width
  }

  least = least_step(options, shown.large_width)
  not shown.medium_widths.any(width => shown.large_width - width < least)
}

pub fn least_step(options: Options, large_width: Int) -> Int {
  min(
    (options.large_width - preferred_medium(options)) / 2,
    (large_width - options.small_width) / 4,
  )
}

// What a choice becomes once it has won. Slots that are a unit short are made large from the left,
// and the last one pays for that, if it can and still be wider than a sliver.
pub fn as_shown(options: Options, choice: Choice) -> Choice {
  if not choice.medium_widths.all(width => width == choice.large_width - 1) { return choice }

  var shown = choice
  while shown.medium_widths.size > 1 {
    shown.larges += 1
    _ = shown.medium_widths.remove(0)
    shown.medium_widths[shown.medium_widths.size - 1] -= 1
  }

  if shown.medium_widths.all(width => width > options.small_width) { shown } else { choice }
}

// The lowest rank wins.
pub fn rank(options: Options, choice: Choice) -> (Int, Int, Int) {
  large_error = (choice.large_width - options.large_width).abs()
  narrower_medium = choice.medium_widths.min() else return (large_error, 1, 0)
  (large_error, 0, (narrower_medium - preferred_medium(options)).abs())
}
