// The last few loaves, which are kept to be compared.
import ./loaf { Loaf }

pub const shelf_places = 3

// The newest loaf comes first.
pub type Shelf { pub readonly loaves: List<Loaf> = [] }

pub fn Shelf.new() -> Shelf { Shelf {} }

// If it's full, the oldest loaf goes.
pub fn Shelf.put(edit self, loaf: Loaf) {
  @loaves.insert(0, loaf)
  @loaves.truncate(shelf_places)
}
