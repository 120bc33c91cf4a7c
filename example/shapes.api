/// Flat figures and their measures. Start with {@link Shape}.
module shapes {
  /// A position on the plane.
  type Point

  /// A closed figure, such as a {@link Circle}.
  type Shape {
    /// Returns a copy that's {@link factor} times as large.
    ///
    /// Its {@link area} grows by the square of that.
    /// @param factor how much larger, where `1` is no change
    /// @param origin the point that stays where it is
    /// @returns the scaled figure
    fn scale(factor: Float, origin: Point) -> Shape

    /// Measures the inside of the figure.
    /// @returns the area, in square units
    fn area() -> Float
  }

  /// All the points at one distance from a center.
  type Circle : Shape {
    /// @param around the fixed point, which is usually the center
    /// @see largest
    /// ``` Doubling a wheel
    /// @test
    /// wheel.scale(2, around: wheel.center)
    /// ```
    fn scale(by: Float, around: Point) -> Circle

    /// Multiplies the square of the radius by pi.
    fn area() -> Float
  }

  /// Finds the figure with the greatest {@link Shape.area area}.
  /// @param figures the figures to compare
  /// @returns the first of the largest, or nothing if the list is empty
  fn largest(figures: List<Shape>) -> Shape?
}
