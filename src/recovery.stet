// Writes the journal's images to the volume, and empties the journal.
import io
import ./bookkeeping { Image }
import ./catalog { Catalog }
import ./damage { Damage }
import ./entries
import ./journal { Journal }
import ./journal_file
import ./safety
import ./volume { Volume }

// `catalog` is the store's state as of the journal's last commit. Returns the new journal. If this
// is interrupted, running it again has the same effect.
//
// It calls `report` before it empties the journal, so that a kill can repeat a report but can't
// lose it.
pub fn replay<E>(
  folder: io.Folder,
  journal: Journal,
  catalog: Catalog,
  volume: Volume,
  report: fn(Journal) fails E,
) -> Journal {
  proved require catalog.ends_before(journal.page_count())

  // No bookkeeping page is written over a committed recording.
  claim before Volume.write_image(_, image) { not catalog.holds_sound(image.page) }

  // Trimming cuts off no page that's in use, and leaves the store the size that it committed.
  claim before Volume.trim(_, page_count) { catalog.ends_before(page_count) }
  claim before Volume.trim(_, page_count) { page_count == journal.page_count() }

  // Every page is written from an entry that committed and wasn't cancelled, and each of those is.
  claim before Volume.write_image(_, image) { entries.replayed_images(journal.entries).has(image) }
  claim if succeeds {
    every image in entries.replayed_images(journal.entries) {
      Volume.write_image(_, image) returned _
    }
  }

  // They're written oldest first, so a page ends up with its newest image.
  claim before Volume.write_image(_, image) {
    entries.replayed_images(journal.entries).get(Volume.write_image.calls.size) == image
  }

  // Nothing is built on a commit until it's safely on disk.
  claim before Volume.write_image(_, _) {
    if journal.has_doubtful_commit() { journal_file.save(_, journal) returned _ }
  }

  claim if succeeds {
    result.entries.is_empty() and result.page_count() == journal.page_count()
  }

  claim if succeeds {
    result.is_settled() and last journal_file.save(_, result) returned _
  }

  // The journal isn't emptied until the volume has been synced after its last write.
  claim before Journal.emptied(_) {
    after Volume.write_image(_, _) returned _ { Volume.sync returned _ }
  }

  // The report is of the journal that was replayed. It comes after the last write, and before that
  // journal is replaced.
  claim before give_report(reported, _) { reported == journal }
  claim before Volume.write_image(_, _) { give_report never called }
  claim before journal_file.save(_, saved) { saved == journal or give_report returned _ }
  claim if succeeds { give_report returned _ }

  images = images_to_write(journal, catalog)
  volume.trim(journal.page_count())

  // Syncing the old file wouldn't do. If its last sync failed, the commit still reads back, but no
  // later sync would save it.
  if journal.has_doubtful_commit() { journal_file.save(folder, journal) }

  for image in images { volume.write_image(image) }
  volume.sync()
  give_report(journal, report)

  emptied = journal.emptied()
  journal_file.save(folder, emptied)
  emptied
}

// A claim can name this call, and not a parameter's.
fn give_report<E>(journal: Journal, report: fn(Journal) fails E) { report(journal) }

// Fails if one would overwrite sound. No change leaves such a journal, so this is only a last
// defense against files that were misread or tampered with.
pub fn images_to_write(journal: Journal, catalog: Catalog) -> List<Image> {
  claim if safety.spares_sound(journal, catalog) { succeeds }
  claim if succeeds {
    result == entries.replayed_images(journal.entries)
      and every image in result { not catalog.holds_sound(image.page) }
  }

  images = entries.replayed_images(journal.entries)

  // Saves log the same few pages over and over, and each search goes through every extent.
  for page in Set.of(images.map(image => image.page)) {
    if catalog.has_sound_at(page) { fail Damage.image_over_sound(page) }
  }

  images
}
