# A little after menu.capture, a video ad is playing, and some of the game has been swapped out.

process 410 game
  region 10000000 13000000 libgame.so
    ram  10000000 20000000 4K 12288
  region 20000000 40000000 heap
    ram  20000000 40000000 2M 100
    ram  30000000 50000000 4K 6144
    swap 31800000  2000000 4K 4096
    swap 34000000        0 4K 2048
  region 50000000 54000000 frame buffers
    ram  50000000 60000000 2M 16
  region 70000000 76000000 system libraries
    ram  70000000 10000000 4K 24576

process 522 ads
  region 20000000 40000000 heap
    ram  20000000 70000000 4K 5120
    # It has written to half of the pages that it shared with web.
    ram  22000000 74000000 4K 2048
    ram  22800000 72800000 4K 2048
    ram  28000000 78000000 2M 30
  region 50000000 50040000 banner
    # This is a part of one of the game's large pages.
    ram  50000000 60000000 4K 64
  region 60000000 64000000 libwebview.so
    ram  60000000 30000000 4K 16384
  region 70000000 76000000 system libraries
    ram  70000000 10000000 4K 24576

process 523 web
  region 20000000 40000000 heap
    ram  20000000 80000000 4K 7680
    ram  22000000 72000000 4K 4096
    swap 24000000  1000000 4K 1024
  # The same pages, mapped once to be run and once to be written.
  region 48000000 48800000 jit code
    ram  48000000 88000000 4K 2048
  region 49000000 49800000 jit writable
    ram  49000000 88000000 4K 2048
  region 60000000 64000000 libwebview.so
    ram  60000000 30000000 4K 16384
  region 70000000 76000000 system libraries
    ram  70000000 10000000 4K 24576

process 640 video
  region 20000000 24000000 decoder buffers
    ram  20000000 90000000 2M 24
  region 70000000 76000000 system libraries
    ram  70000000 10000000 4K 24576

end
