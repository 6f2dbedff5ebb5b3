import site
import widgets/toasts
import widgets/tooltips
import ./address
import ./keyboard
import ./views/sheet { Sheet }

const config = site.Config { base: "./", render: :in_browser }

view Page() {
  <div on.keydown={keyboard.press(event)}>
    <div class="desk"><Sheet/></div>
    <toasts.ToastList/>
    <tooltips.Tooltips/>
  </div>
}
