import site
import widgets/toasts
import widgets/tooltips
import ./address
import ./clipboard
import ./keyboard
import ./overlay
import ./views/pick_dialog { PickDialog }
import ./views/search_dialog { SearchDialog }
import ./views/sheet { Sheet }
import ./views/text_dialog { TextDialog }
import ./views/top_bar { TopBar }

const config = site.Config { base: "./", render: :in_browser }

view Page() {
  <div on.keydown={keyboard.press(event)} on.paste={if keyboard.is_in_outline() { clipboard.paste(event) }}>
    <TopBar/>
    <div class="desk"><Sheet/></div>
    match overlay.current {
      some(:search) => <SearchDialog/>
      some(:pick(purpose)) => <PickDialog purpose={purpose}/>
      some(:text) => <TextDialog/>
      none => {}
    }
    <toasts.ToastList/>
    <tooltips.Tooltips/>
  </div>
}
