// The journal on disk.
import io
import ./journal { Journal }

fn path_in(folder: Path) -> Path { "{folder}/journal" }

pub fn exists(folder: Path) -> Bool { io.exists(path_in(folder)) }

pub fn load(folder: Path) -> Journal { Journal.parse(io.read(path_in(folder))) }

// Puts a new file in the old one's place, atomically and durably.
pub fn save(folder: Path, journal: Journal) { io.save(path_in(folder), journal.encode()) }
