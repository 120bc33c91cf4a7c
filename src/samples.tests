// Sources that the tests of several modules share.

pub const io_module = `
  module io {
    type Closeable {
      /// Releases it.
      fn close()
    }
    type Reader : Closeable {
      /// Reads some bytes.
      /// @param count the most to read
      /// @returns the bytes
      fn read(count: Int) -> Bytes
      /// Reads a line.
      /// @returns the line
      fn line() -> Text?
    }
    type Writer : Closeable {
      /// Writes them.
      /// @param data the bytes
      fn write(data)
    }
    type File : Reader, Writer {
      fn read(size: Int) -> Bytes
      /// Moves.
      /// @param to the offset
      fn seek(to: Int)
    }
    type TempFile : File
  }
  `

pub const disk_type = `
  type Disk {
    /// Overwrites {@link to} with {@link from}.
    /// @param from the file to read
    /// @param to the file that is lost
    fn copy(from, to)
  }

  `

pub const file_type = `
  type File {
    /// Opens it.
    /// @param path where it is
    /// @param mode how to open it
    fn open(path, mode)
  }

  `

pub const marked_override = `
  type A {
    /// Waits.
    fn wait()
  }
  type B : A {
    /// Waits for {@link ms}.
    /// @internal Only for tests.
    fn wait(ms)
  }
  type C : B
  type D : B { fn wait() }
  `

pub const marked_close = `
  type Pooled {
    /// @internal
    fn close()
  }
  type Reader {
    fn close()
    fn read(into:List<Map<Text,Int>?>, limit) -> Int?
  }
  type File : Pooled, Reader
  `

pub const internal_parent = `
  /// @internal
  type Base {
    /// Copies {@link count} bytes.
    fn copy(count) -> Base
    /// @internal
    fn refill()
  }
  type File : Base
  `

// Two files of one library, of which only the second marks io.pool.
pub const pool = `
  module io {
    module pool {
      fn take(size: Int) -> Bytes
      type Slab { fn reset() }
    }
  }
  `

pub const pool_mark = `
  module io {
    /// @internal
    module pool {
      module deep { fn count() -> Int }
    }
  }
  `
