// What the browser keeps from one visit to the next.
import bytes { Bytes }
import codec
import ./examples { Example }
import ./rig { Rig }
import ./units { Pace }

// It has the whole rig, down to each drop in flight, so that it runs on just as it would have.
// `mark` is a random number that stands for the last change that a person made to it.
pub data Snapshot { example: Example, pace: Pace, rig: Rig, poured: Int, mark: Int = 0 }
Snapshot is Bytes

// As JSON, the largest rig would be more than a browser keeps.
pub fn Snapshot.text(self) -> Text { codec.base64(bytes.encode(self)) }

// What's read may still break the bench's rules. `Bench.reopen` checks those.
pub fn Snapshot.read(text: Str) -> Snapshot? {
  bytes.try_decode<Snapshot>(try codec.from_base64(text))
}

pub proof fn a_snapshot_reads_back(snapshot: Snapshot) {
  claim Snapshot.read(snapshot.text()) is some(back) and identical(back, snapshot)
}
