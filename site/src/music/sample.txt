Pop [shuffle]
  Dancing Queen - ABBA - 3:51
  Waterloo - ABBA - 2:46
  SOS - ABBA - 3:22
  Running Up That Hill - Kate Bush - 4:58
  Cloudbusting - Kate Bush - 5:10
  Dancing On My Own - Robyn - 4:47
  Kiss - Prince - 3:46
  Raspberry Beret - Prince - 3:33
  Take On Me - a-ha - 3:45
  Dreams - Fleetwood Mac - 4:17
Jazz and soul [alternate]
  Jazz [shuffle]
    Blue in Green - Miles Davis - 5:37
    Take Five - Dave Brubeck - 5:24
    Naima - John Coltrane - 4:21
    Feeling Good - Nina Simone - 2:54
  Soul [shuffle]
    Respect - Aretha Franklin - 2:27
    Think - Aretha Franklin - 2:19
    What's Going On - Marvin Gaye - 3:53
    Lovely Day - Bill Withers - 4:15
    Superstition - Stevie Wonder - 4:26
Classical [pick 1]
  Vivaldi's Spring [unbroken]
    Spring I. Allegro - Vivaldi - 3:31
    Spring II. Largo - Vivaldi - 2:33
    Spring III. Danza pastorale - Vivaldi - 4:05
  Three Gymnopédies [unbroken]
    Gymnopédie No. 1 - Erik Satie - 3:05
    Gymnopédie No. 2 - Erik Satie - 2:41
    Gymnopédie No. 3 - Erik Satie - 2:28
  Beethoven's Fifth [unbroken]
    Symphony No. 5: I. Allegro con brio - Beethoven - 7:22
    Symphony No. 5: II. Andante con moto - Beethoven - 10:00
    Symphony No. 5: III. Allegro - Beethoven - 5:09
    Symphony No. 5: IV. Allegro - Beethoven - 10:51
  Beethoven's Ninth [unbroken]
    Symphony No. 9: I. Allegro ma non troppo - Beethoven - 15:28
    Symphony No. 9: II. Molto vivace - Beethoven - 11:00
    Symphony No. 9: III. Adagio molto e cantabile - Beethoven - 16:25
    Symphony No. 9: IV. Ode to Joy - Beethoven - 23:57
Abbey Road finale [unbroken]
  Golden Slumbers - The Beatles - 1:31
  Carry That Weight - The Beatles - 1:36
  The End - The Beatles - 2:22
Rumours [in order]
  Side one [in order]
    Second Hand News - Fleetwood Mac - 2:56
    Dreams - Fleetwood Mac - 4:17
    Never Going Back Again - Fleetwood Mac - 2:14
    Don't Stop - Fleetwood Mac - 3:13
    Go Your Own Way - Fleetwood Mac - 3:43
    Songbird - Fleetwood Mac - 3:20
  Side two [in order]
    The Chain - Fleetwood Mac - 4:30
    You Make Loving Fun - Fleetwood Mac - 3:33
    I Don't Want to Know - Fleetwood Mac - 3:15
    Oh Daddy - Fleetwood Mac - 3:56
    Gold Dust Woman - Fleetwood Mac - 4:56
Quiet ones [pick 2]
  Pink Moon - Nick Drake - 2:04
  River - Joni Mitchell - 4:00
  Avril 14th - Aphex Twin - 2:05
  Holocene - Bon Iver - 5:37
  Gymnopédie No. 1 - Erik Satie - 3:05
