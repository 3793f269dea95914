// The ways that a store's files can be wrong, none of which a kill or a power cut can cause.
import io
import ./pages { Page }

pub type Damage =
  | no_confirmed
  | bad_header
  | bad_entry(number: Size)
  | bad_page(Page)
  | bad_pointers(name: Text)
  | wrong_length(name: Text)
  | listed_twice(name: Text)
  | overlap
  | cut_short
  | bad_recordings(count: Int)
  | bad_sound(name: Text)
  | image_over_sound(Page)

pub Damage is Shown {
  fn text(self) -> LogLine {
    match self {
      :no_confirmed => "the file called confirmed is missing"
      :bad_header => "the journal's header isn't valid"
      :bad_entry(number) => "journal entry {number} isn't valid"
      :bad_page(page) => "bookkeeping page {page} isn't valid"
      :bad_pointers(name) =>
        "a pointer page of {name} is bad, so that recording can only be deleted"
      :wrong_length(name) => "the pages of {name} don't add up to its size"
      :listed_twice(name) => "the directory lists {name} twice"
      :overlap => "a page has two owners, or is past the end of the store"
      :cut_short => "the file of pages is too short"
      :bad_recordings(count) => "the check failed for {count} of its recordings"
      :bad_sound(name) => "the sound of {name} doesn't match its checksum"
      :image_over_sound(page) => "replaying the journal would overwrite the sound in page {page}"
    }
  }
}

// Whether a read failed for what the disk holds there, and not for a reason such as a timeout.
pub fn is_bad_sector(error: io.Error) -> Bool { error.reason is :other }
