// A link to the sales that this person may see, as a spreadsheet.
import icons { Icon }

pub view DownloadLink(id: Text) {
  <a class="button small end" href="/auctions/{id}/sales.csv" download="">
    <Icon name={icons.download}/>"Download CSV"
  </a>
}
