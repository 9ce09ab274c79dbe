// What a report's search finds.
import test_tabs { BrowserTab, css }
import server/scenarios { wait }
import ./homes { add_home }
import ./lines { handed_in }
import ./main { play }
import ./review { Town, returning, small_town }
import ./sorting { replaced, saw }

with scenarios, test_tabs

fn found_by(tab: BrowserTab, words: Str) -> List<Text> {
  tab.type(css("input[type=search]"), words)
  wait(1s)
  tab.texts(css("tbody .address"))
}

// Acme has handed in twelve lines, at 2 to 13 Oak Rd, and the last has been returned.
fn oak_road() -> Town {
  town = small_town()
  Town { admin, acme, .. } = town
  for number in 2..=13 {
    work = [saw(:street, :copper), saw(:private, :lead), replaced(:street)][(number - 2) / 4]
    home_id = add_home(admin, "{number} Oak Rd")
    sent = handed_in(acme, home_id, work, if number == 2 { "no lead here" } else { "" })
    if number == 13 { admin.send(returning(sent, "Photo is blurry")) }
  }

  town
}

test "a search finds what the lines found, and why one was returned" {
  play(() => {
    Town { admin, acme, .. } = oak_road()
    tab = admin.open_tab("/contractors/{acme.id}/2027-02")
    expect found_by(tab, "lead").size == 9 and tab.is_visible("Accept 8 lines with no warnings")
    for (words, from, to) in [
      ("copper", 2, 5), ("replaced", 10, 13), ("private half", 6, 9), ("blurry", 13, 13),
    ] {
      expect found_by(tab, words) == List.filled_by(to - from + 1, i => "{from + i} Oak Rd")
    }

    expect found_by(tab, "done").is_empty()
  })
}
