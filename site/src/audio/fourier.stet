// The fast Fourier transform. Multiplying two spectra convolves their samples, as an echo needs.
import math { tau }

pub data Complex { real: F64 = 0.0, imaginary: F64 = 0.0 }
pub Complex is vector

pub fn Complex.times(self, other: Complex) -> Complex {
  Complex {
    real: @real * other.real - @imaginary * other.imaginary,
    imaginary: @real * other.imaginary + @imaginary * other.real,
  }
}

fn Complex.conjugate(self) -> Complex { Complex { real: @real, imaginary: -@imaginary } }

// `size` is a power of two, and `turns` go halfway round the unit circle.
pub type Fourier { pub readonly size: Size, turns: List<Complex> }

pub fn Fourier.new(least_size: Size) -> Fourier {
  var size = 2
  while size < least_size { size *= 2 }
  turns = List.filled_by(size / 2, i => {
    angle = -tau * F64(i) / F64(size)
    Complex { real: angle.cos(), imaginary: angle.sin() }
  })

  Fourier { size, turns }
}

// The frequencies come out shuffled, in the order that `to_samples` takes them.
pub fn Fourier.to_spectrum(self, edit values: [Complex]) {
  require values.size == @size

  var half = @size / 2
  while half >= 1 {
    stride = @size / (2 * half)
    for start in 0..@size by 2 * half {
      for i in 0..half {
        (a, b) = (values[start + i], values[start + half + i])
        values[start + i] = a + b
        values[start + half + i] = (a - b).times(@turns[i * stride])
      }
    }

    half /= 2
  }
}

pub fn Fourier.to_samples(self, edit values: [Complex]) {
  require values.size == @size

  var half = 1
  while half < @size {
    stride = @size / (2 * half)
    for start in 0..@size by 2 * half {
      for i in 0..half {
        (a, b) = (values[start + i], values[start + half + i].times(@turns[i * stride].conjugate()))
        values[start + i] = (a + b) * 0.5
        values[start + half + i] = (a - b) * 0.5
      }
    }

    half *= 2
  }
}
