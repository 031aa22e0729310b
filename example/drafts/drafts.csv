draft,published,file
draft-widgets-02,2026-02-20,widgets-02.txt
draft-widgets-03,2026-03-09,widgets-03.txt
