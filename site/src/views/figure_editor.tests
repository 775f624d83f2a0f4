import test_tabs { BrowserTab, css, open_tab }
import ../rules/samples

with test_tabs

const sheet = css(".sheet svg")
const stand = samples.example().poses[0].figure

fn edit_stand() -> BrowserTab {
  tab = open_tab("/")
  for target in ["Poses", "Edit Stand"] { tab.click(target) }
  tab
}

fn bend_of(tab: BrowserTab, bone: Bone) -> Int {
  tab.attribute(bone.tip, "aria-valuenow")?.to_int() else panic("a bend is a number")
}

fn drag_right(tab: BrowserTab, from: Point, pixels: F64) {
  tab.point_at(sheet, from.x, from.y)
  tab.pointer_down()
  tab.point_at(sheet, from.x + pixels * side / tab.bounding_box(sheet).width, from.y)
  tab.pointer_up()
}

test "the top, the middle and the bottom of the Shoulders dot all lean her forward" {
  tab = edit_stand()
  for y in [-5.0, 0.0, 5.0] {
    drag_right(tab, stand.skeleton().tip(:spine) + Point { y }, 30.0)
    expect -30 < bend_of(tab, :spine) < -15 and bend_of(tab, :neck) == 0
    tab.click("Reset")
  }

  drag_right(tab, stand.skeleton().tip(:neck), 30.0)
  expect Bone.all.filter(bone => bend_of(tab, bone) != stand.bends[Int(bone)]) == [:neck]
}
