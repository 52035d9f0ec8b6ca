// The rules in brief, and the keys.
import widgets/shortcuts
import ./controls { Editor }
import ./keys

pub view Help() {
  <Editor title="How it works">
    <ul class="help">
      <li>
        <strong>"Towns share a page only if every slot matches. "</strong>
        "That includes lines such as “Turn to page 6”. Each version takes four plates in color, and one in black."
      </li>
      <li>
        <strong>"Each story and ad runs once in each of its towns, "</strong>
        "and a continued story ends on a later page of the same edition. An ad has the size, section and color that it was sold, and a story starts in its section. Anything else is flagged."
      </li>
      <li>
        <strong>"Suggestions swap slots of the same size, "</strong>
        "to bring local items onto fewer pages. They never drop an item, raise a flag, take away color that was sold, move an item out of its section, or touch a pinned slot."
      </li>
      <li>
        <strong>"Import bookings reads a CSV file, "</strong>
        "with the columns Advertiser and Towns, and any of Size, Section and Color. Towns is “All”, or names between semicolons, and Color is yes or no. Rows with the same advertiser make one ad, with the first row's size, section and color, which later rows repeat or leave blank."
      </li>
      <li>
        <strong>"Place all ads fills only empty, unpinned slots. "</strong>
        "Each ad that has a size takes the one that's right for it and leaves the fewest plates."
      </li>
      <li>
        <strong>"The plan is kept in this browser. "</strong>
        "To take it elsewhere, save a copy from the Issue menu."
      </li>
    </ul>
    <shortcuts.Sheet commands={keys.commands}/>
  </Editor>
}
