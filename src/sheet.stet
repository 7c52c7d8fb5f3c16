// One year's figures, with one for every line. A count, such as of children, is a whole amount.
import ./lines { Line }
import ./money { Money }

const line_count = Line.all.size

pub data Sheet { figures: [Money; line_count] }

pub fn blank() -> Sheet { Sheet { figures: [0; line_count] } }

pub fn Sheet.get(self, line: Line) -> Money { @figures[Int(line)] }

pub fn Sheet.set(edit self, line: Line, figure: Money) { @figures[Int(line)] = figure }
