// Says what recovery does with a journal.
import ./bookkeeping { Image }
import ./entries { Verdict }
import ./journal { Journal }

// Has a line for each change, and below it one for each of its images and cancellations.
pub fn describe(journal: Journal) -> Text {
  var lines = List<Text>(), replayed = 0, skipped = 0
  for at, verdict in entries.verdicts(journal.entries) {
    label = "  entry {journal.number_at(at)}:"
    match journal.entries[at] {
      :begin(description) => {
        outcome = if verdict is :uncommitted { "never committed" } else { "committed" }
        lines.push("{description} ({outcome})")
      }
      :image(image) => if reason_to_skip(verdict, journal) is some(reason) {
        skipped += 1
        lines.push("{label} skipped {title(image)}, {reason}")
      } else {
        replayed += 1
        lines.push("{label} replayed {title(image)}")
      }
      :cancel(page) => if reason_to_skip(verdict, journal) is some(reason) {
        skipped += 1
        lines.push("{label} skipped the cancellation of page {page}, {reason}")
      } else {
        lines.push("{label} honored the cancellation of page {page}")
      }
      :commit(_) | :settled => {}
    }
  }

  for at in journal.entries.size..journal.entries.size + journal.torn_count {
    skipped += 1
    lines.push("  entry {journal.number_at(at)}: skipped, in the journal's torn end")
  }

  lines.push("{replayed} replayed, {skipped} skipped")
  lines.join("\n")
}

fn reason_to_skip(verdict: Verdict, journal: Journal) -> Text? {
  match verdict {
    :applied => none
    :cancelled(by) => "cancelled by entry {journal.number_at(by)}"
    :uncommitted => "never committed"
  }
}

fn title(image: Image) -> Text {
  match image.contents {
    :directory(_) => "directory page {image.page}"
    :pointers(_) => "pointer page {image.page}"
  }
}
