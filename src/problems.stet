// Why a sample can't be taken, apart from a file that can't be read.

pub type Problem = no_process(Text) | unknown_format(Text) | interrupted

Problem is Shown {
  fn text(self) -> Text {
    match self {
      :no_process(target) => "no running process has the id or name {target}"
      :unknown_format(file) => "{file} isn't in the form that Linux writes"
      :interrupted => "the sample was interrupted"
    }
  }
}
