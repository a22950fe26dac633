import ./fraction { Fraction, whole }

pub fn ratio(top: Int, bottom: Int) -> Fraction {
  whole(top).div(whole(bottom)) else panic("a test divided by 0")
}
