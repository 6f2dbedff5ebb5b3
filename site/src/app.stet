import site
import widgets/toasts
import widgets/tooltips
import ./address
import ./keyboard
import ./overlay
import ./views/pick_dialog { PickDialog }
import ./views/search_dialog { SearchDialog }
import ./views/sheet { Sheet }
import ./views/top_bar { TopBar }

const config = site.Config { base: "./", render: :in_browser }

view Page() {
  <div on.keydown={keyboard.press(event)}>
    <TopBar/>
    <div class="desk"><Sheet/></div>
    match overlay.current {
      some(:search) => <SearchDialog/>
      some(:pick(purpose)) => <PickDialog purpose={purpose}/>
      none => {}
    }
    <toasts.ToastList/>
    <tooltips.Tooltips/>
  </div>
}
