// A meeting as a row to press, with a heading and then both bodies before and after.
import ./body { Body }
import ./meeting { Meeting }
import ./portraits { Portrait }
import ./wording

pub view MeetingRow(meeting: Meeting?, children: view(), ...button) {
  <button class="plain meeting" ...>
    <span class="heading">children()</span>
    if meeting is some(held) {
      <span class="bodies">
        <Change before={held.arrived.first} after={held.parted.first}/>
        <span class="sr-only">" and "</span>
        <Change before={held.arrived.second} after={held.parted.second}/>
      </span>
    }
  </button>
}

view Change(before: Body, after: Body) {
  <Portrait body={before}/>
  <span>{wording.body_name(before)}</span>
  <span class="arrow"><span class="sr-only">" to "</span></span>
  <Portrait body={after}/>
  <span>{wording.body_name(after)}</span>
}
