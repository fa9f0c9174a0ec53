// What the browser keeps from one visit to the next.
import bytes { Bytes }
import codec
import ./examples { Example }
import ./rig { Rig }
import ./units { Pace }

// It has the whole rig, down to each drop in flight, so that it runs on just as it would have.
pub data Snapshot { example: Example, pace: Pace, rig: Rig, poured: Int }
Snapshot is Bytes

// As JSON, the largest rig would be more than a browser keeps. The `mark` stands for the last
// change that a person made to it. That goes in front, so that it can be read without the rest.
pub fn Snapshot.text(self, mark: Int = 0) -> Text { "{mark} {codec.base64(bytes.encode(self))}" }

// What's read may still break the bench's rules. `Bench.reopen` checks those.
pub fn Snapshot.read(text: Str) -> Snapshot? {
  bytes.try_decode<Snapshot>(try codec.from_base64(text.cut(' ').1 else text))
}

// Older pages kept no mark, which counts as 0.
pub fn mark_of(text: Str) -> Int { text.cut(' ').0.to_int() else 0 }

pub proof fn a_snapshot_reads_back(snapshot: Snapshot, mark: Int) {
  claim Snapshot.read(snapshot.text(mark: mark)) is some(back) and identical(back, snapshot)
  claim mark_of(snapshot.text(mark: mark)) == mark
}
