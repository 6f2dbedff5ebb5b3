import site
import widgets/toasts
import widgets/tooltips
import ./views/sheet { Sheet }

const config = site.Config { base: "./", render: :in_browser }

view Page() {
  <div>
    <div class="desk"><Sheet/></div>
    <toasts.ToastList/>
    <tooltips.Tooltips/>
  </div>
}
