// The line that says what a cough is worth, and how much room is left.
import ../rules/prospect { Room, Worth }
import ../state/game

pub view ProspectLine() {
  <p class="prospect">
    {worth_sentence(game.prospect.worth)}
    if game.prospect.room is some(room) { " " <span>{room_sentence(room)}</span> }
  </p>
}

table worth_sentence(worth: Worth) -> Text {
  :sure(0)         => "Coughing now earns no stars."
  :sure(stars)     => "Coughing now earns {stars.with_noun("star", "stars")}."
  :if_right(stars) => "Coughing now earns {stars.with_noun("star", "stars")} if you’re right, or none."
}

table room_sentence(room: Room) -> Text {
  :for_three(more) => "3 stars allow {more.with_noun("more question", "more questions")}."
  :for_two(0)      => "2 stars allow no more questions or hints."
  :for_two(1)      => "2 stars allow 1 more question or hint."
  :for_two(more)   => "2 stars allow {more} more questions or hints."
}
