// Who is speaking, and where her words are shown.
import ./game
import ./offers { has_tag_overhead }
import ./picture/doll { Head }
import ./picture/occupant { SpeechBubble, SpeechMark, face_of }
import ./residents { Resident, doll_number }
import ./screen

data Line { speaker: Resident, words: Text }

var turn = 0

live is_chatting = not game.is_ring_lost and game.reunion is none and not game.shift.has_work()

// The dolls take turns to speak, starting again whenever the house changes.
task take_turns {
  run while @is_chatting
  restart on game.moves

  @turn = 0
  loop {
    await sleep(5s)
    @turn += 1
  }
}

live line: Line? = if game.dolls.first_where(doll => doll.has_lost_ring) is some(speaker) {
  Line { speaker, words: speaker.remark() }
} else if game.dolls.first_where(doll => doll.room == game.reunion) is some(speaker) {
  Line { speaker, words: "My ring! Oh, thank you, you clever little man!" }
} else if @is_chatting and not game.dolls.is_empty() {
  speaker = game.dolls[@turn % game.dolls.size]
  Line { speaker, words: speaker.remark() }
} else {
  none
}

pub view Bubble() {
  if screen.lettering != :large and @line is some(line) {
    <SpeechBubble key={line.speaker.room.plot} room={line.speaker.room} words={line.words}/>
  }
}

// In a small house, a bubble that could be read would hide two rooms and their quotes. So the
// speaker gets a mark, if the quotes leave room for it, and her words go in a caption over the
// picture.
pub view Mark() {
  if screen.lettering == :large
      and @line is some(line)
      and not has_tag_overhead(line.speaker.room) {
    <SpeechMark room={line.speaker.room}/>
  }
}

pub view Caption() {
  if screen.lettering == :large and @line is some(line) {
    <p class="speech" key={line.speaker.room.plot}>
      <svg class="inked" viewBox="-19 -21 38 38" aria-hidden="true">
        <Head number={doll_number(line.speaker.room.plot)} face={face_of(line.speaker)}/>
      </svg>
      <q>{line.words}</q>
    </p>
  }
}
