// Where the dancer's weight is, and how a step moves it.

// What one foot bears: none of her weight, all of it, or a share because she's on both feet.
pub type Load = free | standing | both

// A step's demand and effect on the foot that dances it, so that it serves for either side.
pub data Footwork {
  needs: List<Load>,  // The foot has to bear one of these.
  leaves: Load?,      // This is none if her weight stays where it was.
}
