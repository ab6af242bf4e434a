{"id":"066477454fc7306b852c5a765ca646ce","created_at":"2027-01-07T09:14:47.006458Z","template":"t","pattern":"{client}_{counter}","picture_count":2,"step_count":3,"unused_clocks":[],"is_stale":false,"folders":[{"folder":"a","steps":[{"from":"I1.CR3","to":"Lee_0001.CR3"},{"from":"I1.xmp","to":"Lee_0001.xmp"},{"from":"I2.CR3","to":"Lee_0002.CR3"}],"undo":[{"from":"Lee_0002.CR3","to":"I2.CR3"},{"from":"Lee_0001.xmp","to":"I1.xmp"},{"from":"Lee_0001.CR3","to":"I1.CR3"}]}],"pictures":[{"number":1,"base":"Lee_0001","camera":"R5","time":"2027-06-12T10:00:00","files":[{"folder":"a","name":"I1.CR3"},{"folder":"a","name":"I1.xmp"}]},{"number":2,"base":"Lee_0002","camera":"R5","time":"2027-06-12T11:00:00","files":[{"folder":"a","name":"I2.CR3"}]}],"skipped":[{"folder":"a","name":"edits"}]}