// The ship's naturalist, who answers questions and offers whatever can be done next.
import ../picture/portrait { Portrait }
import ../state/conversation
import ./offers { Offers }
import ./remarks

pub view Naturalist() {
  <section
    class="naturalist"
    class.hinting={conversation.hint is not none}
    aria-label="The ship’s naturalist"
  >
    <Portrait/>
    <div class="speech" role="status">
      <p class="headline">{remarks.remark.headline}</p>
      <p class="detail">
        {remarks.remark.detail}
        if remarks.remark.objection is some(objection) { " " <strong>{objection}</strong> }
      </p>
    </div>
    <Offers/>
  </section>
}
