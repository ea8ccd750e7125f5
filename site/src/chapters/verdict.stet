import ../charts/blame_cup { BlameCup }
import ../paint/lettering { Lettered }
import ../scene/mugshot { Mugshot }
import ../story/findings
import ../story/inquiry { Inquiry }

pub view Verdict(inquiry: Inquiry) {
  live ruling = findings.ruling(inquiry)

  <section class="verdict">
    <div class="ruling">
      <p class="kicker">"The verdict"</p>
      <h2><Lettered words={@ruling.title}/></h2>
      <p class="sentence">{@ruling.sentence}</p>
      for stamp in @ruling.stamps {
        <div class="stamped">
          <h3><Lettered words={stamp.word}/></h3>
          <p>{stamp.reason}</p>
        </div>
      }
    </div>
    <div>
      if inquiry.ending() is :cured { <Mugshot/> } else { <BlameCup inquiry={inquiry}/> }
    </div>
  </section>
}
