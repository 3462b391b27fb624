import ../rules/sheet { Situation }

// The class that gives a situation its color, in style.css.
pub fn class_for(situation: Situation?) -> Literal {
  count = situation else return "play-all"
  if count.ours > count.theirs { return "play-extra" }
  if count.ours < count.theirs { "play-down" } else { "play-even" }
}
