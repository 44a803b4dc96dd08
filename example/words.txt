kākā kererū tūī
bold	whānau kōrero
slanted	Ngā mihi, e hoa.
slanted	café
bold	whakawhanaungatanga
