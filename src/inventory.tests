import test_tabs
import server/scenarios
import ./helpers { add_home, busy_town }
import ./main { play }

test "the download has each home's halves and credits, and no formulas" with scenarios, test_tabs {
  play(() => {
    admin = busy_town().admin
    _ = add_home(admin, "=1+1")
    tab = admin.open_tab("/addresses")
    tab.click("Download all")
    expect tab.downloads()[0].text().lines()[1..].join("\n") == """
      "'=1+1","Mill","Unknown","Unknown","","","Unknown","",""
      3 Ash St,Hill,Lead,Lead,,,Unknown,,
      1 Elm St,Mill,Finished,Replaced,Acme,2026-12-10,Replaced,Brook,2027-02-10
      4 Fir St,Hill,Half done,Unknown,,,Free of lead,,
      2 Oak St,Mill,Half done,Replaced,Acme,2027-01-31,Lead,,
      5 Yew St,Hill,Unknown,Unknown,,,Unknown,,
      """
  })
}
