import ../physics/wobble { Napkin }
import ../testing/answers { stories }
import ../testing/helpers { tied }

test "a neighbor is convicted just when the cup spills, and nobody is judged when it's saved" {
  story = each(stories)
  verdict = ruling(Inquiry(story.napkin))
  (farthest, _) = story.blame[0]
  said = "{verdict.title}: {verdict.stamps.map(stamp => stamp.word).join(", ")}"
  match story.fate {
    :spilled if farthest == :ramon => expect said == "It was Ramón: Caught, At large"
    :spilled => expect said == "It was {farthest.label}: Cleared, At large"
    :saved => expect said == "No harm done: No case, At large"
    :cured => expect said == "It was the table: Cleared, Guilty"
  }
}

test "a saved verdict says who moved the cup farthest" {
  expect ruling(Inquiry(Napkin(:front, 6))).sentence == tied(
    "Doña Tata moved the cup farthest, 25.3 cm (10.0 in) of its 76.7 cm (30.2 in), or 33%, and owes nobody a pot."
  )
}
