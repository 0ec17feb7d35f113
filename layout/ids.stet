// Each kind of id is its own type, so that a C++ compiler refuses one in place of another.
// A book never gives an id out twice.

// This isn't the page's position, which changes when a page is inserted before it.
pub data PageId { number: Int }

pub data PanelId { page: PageId, number: Int }
pub data CutId { page: PageId, number: Int }
pub data BalloonId { page: PageId, number: Int }
