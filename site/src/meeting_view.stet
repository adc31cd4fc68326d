// A meeting as a row to press, with a heading and then both bodies before and after.
import icons { Icon }
import ./body { Body }
import ./meeting { Meeting }
import ./portraits { Portrait }
import ./wording

pub view MeetingRow(meeting: Meeting?, mark: Str?, children: view(), ...button) {
  <button class="plain meeting" class.marked={mark is not none} ...>
    <span class="heading">
      children()
      if mark is some(words) {
        <span class="mark"><Icon name={icons.flag}/>"{words} "</span>
      }
    </span>
    if meeting is some(held) {
      <span class="bodies">
        <Change before={held.arrived.first} after={held.parted.first}/>
        <span class="sr-only">" and "</span>
        <Change before={held.arrived.second} after={held.parted.second}/>
      </span>
    }
  </button>
}

view Change(before: Body, after: Body) {
  <Portrait body={before}/>
  <span>{wording.body_name(before)}</span>
  <span class="arrow"><span class="sr-only">" to "</span></span>
  <Portrait body={after}/>
  <span>{wording.body_name(after)}</span>
}
