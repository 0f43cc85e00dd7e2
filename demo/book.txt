# Tortoise goes to market. make_samples.py writes stand-ins for the recordings.
languages English Yoruba

page 1
  sentence
    sample English samples/en-1-1.wav
      100 350 This
      400 600 is
      650 1250 Tortoise.
    sample Yoruba samples/yo-1-1.wav
      100 850 Ìjàpá
      900 1400 nìyí.
  sentence
    sample English samples/en-1-2.wav
      100 650 Tortoise
      700 900 is
      950 1500 hungry.
    sample Yoruba samples/yo-1-2.wav
      100 550 Ebi
      600 800 ń
      850 1100 pa
      1150 1900 Ìjàpá.

page 2
  sentence
    sample English samples/en-2-1.wav
      100 300 He
      350 650 went
      700 850 to
      900 1450 market.
    sample Yoruba samples/yo-2-1.wav
      100 300 Ó
      350 600 lọ
      650 900 sí
      950 1450 ọjà.

# A picture of the market, with no words.
page 3

page 4
  sentence
    sample English samples/en-4-1.wav
      100 300 He
      350 700 bought
      750 1200 yams.
    sample Yoruba samples/yo-4-1.wav
      100 300 Ó
      350 600 ra
      650 1150 iṣu.
