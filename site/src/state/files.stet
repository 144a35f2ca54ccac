// What the page downloads and opens.
import browser
import ../rules/schedule { gaps_csv, wording_csv }
import ./document

fn download(text: Str, ending: Str) {
  title = if document.current.title.is_blank() { "Site" } else { document.current.title }
  Files.download(File([text], "{title}{ending}"))
}

pub fn download_wording() {
  download(wording_csv(document.current, document.findings.signage), " signs.csv")
}

pub fn download_gaps() {
  download(gaps_csv(document.current, document.findings.gaps), " unsigned decisions.csv")
}
