// Tells the button that he meant from any others that he caught along with it.
import ./presses { Press }

// A chord is a run of presses of which he meant only one, its main press. The rest are strays.
pub data Chords {
  mains: List<Size>,     // This has the position of each chord's main press,
  chord_of: List<Size>,  // and this has the number of each press's chord.
}

// A left press is never a stray, or a button that stayed down would hide all that he did meanwhile.
pub fn find(presses: [Press]) -> Chords {
  var mains = List<Size>(), chord_of = List<Size>()
  for i, press in presses {
    if not press.overlaps or press.task != presses[i - 1].task {
      mains.push(i)
    } else if press.button == :left {
      if presses[mains[mains.size - 1]].button != :left { _ = mains.pop() }
      mains.push(i)
    }

    chord_of.push(mains.size - 1)
  }

  Chords { mains, chord_of }
}
