// Offers a plate's pattern as a file, and saves it.
import browser
import ../cutting_file { CuttingFile, file_for }
import ../rules/measurements { Entries }
import ../rules/samples { Sample }
import ../rules/styles { Style }

pub view Download(style: Style, sample: Sample, typed: Entries) {
  live offered = file_for(sample, style)

  if @offered is some(file) {
    if typed.is_download_held_back(file.measured) {
      <p class="aside" role="status">"Press Draw it first."</p>
    } else {
      <button type="button" on.click={save(file)}>"Download the pattern"</button>
    }
  }
}

fn save(file: CuttingFile) {
  Files.download(File([file.svg().text()], file.name(), type: "image/svg+xml"))
}
