import ../charts/blame_cup { BlameCup }
import ../paint/lettering { Lettered }
import ../story/findings
import ../story/inquiry { Inquiry }

pub view Verdict(inquiry: Inquiry) {
  <section class="verdict">
    <div class="ruling">
      <p class="kicker">"The verdict"</p>
      <h2><Lettered words="It was {inquiry.largest_share().player.label}"/></h2>
      <p class="sentence">{findings.sentence(inquiry)}</p>
      <Stamped
        word={if inquiry.clears_loudest() { "Cleared" } else { "Caught" }}
        words={findings.about_loudest(inquiry)}
      />
      <Stamped
        word="At large"
        words="On four equal legs, the cup wouldn’t have moved at all. The table declined to comment."
      />
    </div>
    <div><BlameCup inquiry={inquiry}/></div>
  </section>
}

view Stamped(word: Str, words: Str) {
  <div class="stamped">
    <h3><Lettered words={word}/></h3>
    <p>{words}</p>
  </div>
}
