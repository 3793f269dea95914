// Says what recovery does with a journal.
import ./bookkeeping { Image }
import ./entries { Entry, Verdict, is_applied, is_committed, suppresses }
import ./journal { Journal }
import ./pages { Page }

// What the report says of one page of the journal. `by` is the position of a cancellation.
type Finding =
  | change(description: Text, has_committed: Bool)
  | replayed(Image)
  | cancelled(Image, by: Size)
  | uncommitted_image(Image)
  | honored(Page)
  | uncommitted_cancellation(Page)
  | ending  // A commit or a settled entry, which has no line.
  | torn

spec fn is_true(finding: Finding, logged: [Entry], at: Int) -> Bool {
  require at >= 0

  if at >= logged.size { return finding is :torn }
  match finding {
    :change(description, has_committed) =>
      logged[at] == :begin(description) and has_committed == is_committed(logged, at)
    :replayed(image) => logged[at] == :image(image) and is_applied(logged, at)
    :cancelled(image, by) => logged[at] == :image(image) and suppresses(logged, by, at)
    :uncommitted_image(image) => logged[at] == :image(image) and not is_committed(logged, at)
    :honored(page) => logged[at] == :cancel(page) and is_committed(logged, at)
    :uncommitted_cancellation(page) => logged[at] == :cancel(page) and not is_committed(logged, at)
    :ending => logged[at] is :commit(_) | :settled
    :torn => false
  }
}

spec fn replayed_by(finding: Finding) -> Image? {
  if finding is :replayed(image) { image } else { none }
}

fn findings(journal: Journal) -> List<Finding> {
  // Each entry and each torn page has a finding, and it's true.
  claim result.size == journal.entries.size + journal.torn_count
  claim every at, finding in result { is_true(finding, journal.entries, at) }

  // The images that are said to be replayed are the ones that recovery writes, in its order.
  claim result.filter_map(finding => replayed_by(finding))
    == entries.replayed_images(journal.entries)

  verdicts = entries.verdicts(journal.entries)
  var found = List<Finding>()
  for at, verdict in verdicts {
    invariant found.filter_map(finding => replayed_by(finding))
      == range_list(0, at).filter_map(done => {
        if is_applied(journal.entries, done) and journal.entries[done] is :image(image) {
          some(image)
        } else {
          none
        }
      })

    found.push(finding_for(journal.entries[at], verdict))
  }

  for _ in 0..journal.torn_count { found.push(:torn) }
  found
}

fn finding_for(entry: Entry, verdict: Verdict) -> Finding {
  match entry {
    :begin(description) => :change(description, verdict is not :uncommitted)
    :image(image) => match verdict {
      :applied => :replayed(image)
      :cancelled(by) => :cancelled(image, by)
      :uncommitted => :uncommitted_image(image)
    }
    :cancel(page) => if verdict is :uncommitted {
      :uncommitted_cancellation(page)
    } else {
      :honored(page)
    }
    :commit(_) | :settled => :ending
  }
}

// Has a line for each change, and below it one for each of its images and cancellations.
pub fn describe(journal: Journal) -> Text {
  found = findings(journal)
  var lines = List<Text>()
  for at, finding in found {
    if line_for(finding, journal, at) is some(line) { lines.push(line) }
  }

  replayed = found.count(finding => finding is :replayed(_))
  skipped = found.count(finding => {
    finding is :cancelled(_, _) | :uncommitted_image(_) | :uncommitted_cancellation(_) | :torn
  })

  lines.push("{replayed} replayed, {skipped} skipped")
  lines.join("\n")
}

fn line_for(finding: Finding, journal: Journal, at: Size) -> Text? {
  label = "  entry {journal.number_at(at)}:"
  match finding {
    :change(description, true) => "{description} (committed)"
    :change(description, false) => "{description} (never committed)"
    :replayed(image) => "{label} replayed {title(image)}"
    :cancelled(image, by) =>
      "{label} skipped {title(image)}, cancelled by entry {journal.number_at(by)}"
    :uncommitted_image(image) => "{label} skipped {title(image)}, never committed"
    :honored(page) => "{label} honored the cancellation of page {page}"
    :uncommitted_cancellation(page) =>
      "{label} skipped the cancellation of page {page}, never committed"
    :ending => none
    :torn => "{label} skipped, in the journal's torn end"
  }
}

fn title(image: Image) -> Text {
  match image.contents {
    :directory(_) => "directory page {image.page}"
    :pointers(_) => "pointer page {image.page}"
  }
}
