// Where the dancer's weight is, and how a step moves it.

pub table Foot | letter: Str {
  left         | "L"
  right        | "R"
}

// Which of her feet bear her weight.
pub table Stance | label: Str {
  left           | "L"
  right          | "R"
  both           | "both"
}

// What one foot bears: none of her weight, all of it, or a share because she's on both feet.
pub type Load = free | standing | both

// A step's demand and effect on the foot that dances it, so that it serves for either side.
pub data Footwork {
  needs: List<Load>,  // The foot has to bear one of these.
  leaves: Load?,      // This is none if her weight stays where it was.
}

pub fn Foot.other(self) -> Foot {
  if self is :left { :right } else { :left }
}

pub fn Stance.mirrored(self) -> Stance {
  // Each foot bears what the other one did.
  claim every foot: Foot { load_on(foot, result) == load_on(foot.other(), self) }

  match self {
    :left => :right
    :right => :left
    :both => :both
  }
}

pub table load_on(foot: Foot, stance: Stance) -> Load {
  _      | :both  => :both
  :left  | :left  => :standing
  :right | :right => :standing
  _      | _      => :free
}

table stance_with(foot: Foot, load: Load) -> Stance {
  _      | :both     => :both
  :left  | :standing => :left
  :left  | :free     => :right
  :right | :standing => :right
  :right | :free     => :left
}

// Returns the stance that this leaves, or none if it can't be danced from `before`.
pub fn Footwork.stance_after(self, foot: Foot, before: Stance) -> Stance? {
  claim (result is not none) == @needs.has(load_on(foot, before))
  claim if result is some(after) { load_on(foot, after) == (@leaves else load_on(foot, before)) }

  // She's never asked to lift a foot that has any of her weight on it.
  claim if @needs == [:free] and result is not none {
    (foot is :left and before is :right) or (foot is :right and before is :left)
  }

  if not @needs.has(load_on(foot, before)) { return none }
  if @leaves is some(load) { stance_with(foot, load) } else { before }
}
